#!/bin/sh
# Runs the built program on huge and hostile logs. Each takes about a second, and would take many
# minutes if the work grew with the square of its size.
set -eu

repeat() { yes "$2" | head -n "$1" | tr -d '\n'; }
filter() { timeout 60 "$PROGRAM" --defaults table "$@" log > out; }
nested() { repeat 100000 'vector<'; printf '%s' "$1"; repeat 100000 '>'; }

echo 'vector<T, A = Global>' > table

# A difference and a default at the bottom of very deep names.
echo "error: expected $(nested 'int, Global'), found $(nested long)" > log
filter
{
  echo "error: expected $(nested int), found $(nested long)"
  echo '  differs in argument 1 of vector: int vs long'
} | cmp - out

# The same depth, in arguments that can't be lined up.
left="$(nested int)*" right="$(nested long)&"
echo "error: expected Box<$left>, found Box<$right>" > log
filter
{ cat log; echo "  differs in argument 1 of Box: $left vs $right"; } | cmp - out

# The same depth, where each level has one more argument on the right.
left="$(nested int)" right="$(repeat 100000 'vector<')long$(repeat 100000 ', Pool>')"
echo "error: expected $left, found $right" > log
filter
head -n 1 out | cmp - log

# Very many names, each a level deeper in a tuple.
tuple() { repeat 100000 '(A<x>, '; printf '%s' "$1"; repeat 100000 ')'; }
echo "error: expected $(tuple 'A<int>'), found $(tuple 'A<long>')" > log
filter
{ cat log; echo '  differs in argument 1 of A: int vs long'; } | cmp - out

# A name with very many arguments.
arguments="$(repeat 100000 'int, ')int"
echo "error: expected tuple<$arguments, a>, found tuple<$arguments, b>" > log
filter
{
  echo "let \$1 = $arguments"
  echo 'error: expected tuple<$1, a>, found tuple<$1, b>'
  echo '  differs in argument 100002 of tuple: a vs b'
} | cmp - out

# Deep brackets that don't pair up, that run into words, or that look like file names.
{
  repeat 100000 'a<(['; echo
  repeat 100000 ' "a<'; echo
  repeat 100000 'a<'; repeat 100000 '>x'; echo
  repeat 100000 'a<'; repeat 100000 '>.h'; echo
  repeat 100000 'a_long_template<char>-'; echo .h
  repeat 100000 'a<('; repeat 100000 ')'; echo
} > log
filter
cmp log out

# Known wordings, with very many of the words, strings and akas that they're matched by.
lures="$(repeat 100000 'A<w> from + to "\" (aka " (aka (of type x) as ')"
for line in \
  "error: could not convert ‘$lures’ from ‘A<x>’ to ‘A<w>’ {aka ‘A<y>’} $(repeat 100000 '\"')" \
  "error: cannot use $lures (value of type A[x]) as A[y] value in $(repeat 100000 '(')"
do
  printf '%s\n' "$line" > log
  filter
  { cat log; echo '  differs in argument 1 of A: x vs y'; } | cmp - out
done

# TypeScript's wording, after very many false starts, and with very many of its words in a string.
starts="$(repeat 100000 "type 'A<w>' type \"\" ")"
link="' is not assignable to type '"
words="\"$(repeat 100000 "$link")\""
printf '%s\n' "error: ${starts}Type '$words | A<x>$link$words | A<y>' $(repeat 100000 " 'a \`")" > log
filter
{ cat log; echo '  differs in argument 1 of A: x vs y'; } | cmp - out

# A long log of many errors.
yes 'a.cpp:1:2: error: a_long_template<char> a_long_template<char>' | head -n 200000 > log
filter
test "$(grep -cxF 'let $1 = a_long_template<char>' out)" = 200000
test "$(grep -cxF 'a.cpp:1:2: error: $1 $1' out)" = 200000

# Long test output after a warning, which is taken 1,000 lines at a time.
{ echo 'a.cpp:1:2: warning: last'; seq -f 'test %.0f: a_long_template<char>' 500000; } > log
filter
test "$(grep -cxF 'let $1 = a_long_template<char>' out)" = 500
grep -v '^let ' out | sed 's/\$1/a_long_template<char>/' | cmp - log

# A use and a default at the bottom of a very deep name.
echo "note: ‘f($(nested 'T, A')) [with T = int; A = Global]’" > log
filter --fill
echo "note: ‘f($(nested int))’" | cmp - out

# A clause with very many entries, and a line with very many clauses and stray quotation marks.
names="$(seq -s ', ' -f 'T%.0f' 100000)"
{
  echo "note: ‘f($names) [with $(seq 100000 | sed 's/.*/T& = v&; /' | tr -d '\n')U = u]’"
  repeat 100000 "‘ can't ' or 'f(T) [with T = int]' "; echo
} > log
filter --fill
{
  echo "note: ‘f($(seq -s ', ' -f 'v%.0f' 100000)) [with U = u]’"
  repeat 100000 "‘ can't ' or 'f(int)' "; echo
} | cmp - out

# Very many entries that each stay because the next does, and a text that would grow to 10 GB.
chain="$(seq 2 100000 | awk '{ printf "; T%d T%d = &x", $1 - 1, $1 }')"
{
  echo "note: ‘f($names&) [with T1 = int*$chain]’"
  echo "note: ‘f($(repeat 100000 'T, ')T) [with T = $(repeat 100000 x)]’"
} > log
filter --fill
cmp log out

# A long log of errors that are all filled.
yes 'a.h:1:2: error: ‘vector<T, A>::f() [with T = int; A = Global]’' | head -n 200000 > log
filter --fill
test "$(grep -cxF 'a.h:1:2: error: ‘vector<int>::f()’' out)" = 200000

# Prefixes at every level of very deep names, whose last ones have to stay.
deep() { repeat 100000 'std::vector<'; printf '%s' "$1"; repeat 100000 '>'; }
echo "error: expected $(deep std::byte), found $(deep app::byte)" > log
filter -s std:: -s app::
{
  echo "error: expected $(nested std::byte), found $(nested app::byte)"
  echo '  differs in argument 1 of vector: std::byte vs app::byte'
} | cmp - out

# A very long qualified name and file name, very many strings, and marks that are never closed.
rest="$(repeat 100000 a.)b, $(repeat 100000 a.b-)c/d$(repeat 100000 ', "a.b"')>"
marks="$(repeat 100000 '‘"’ ')‘$(repeat 500000 '\"')’"
printf '%s\n' "a.A<a.$rest $marks" > log
filter -s a.
printf '%s\n' "A<$rest $marks" | cmp - out

# Many names that each keep their prefix because the next does.
{ printf 'A<'; for count in $(seq 500 -1 1); do repeat "$count" a.; printf 'X, '; done; echo 'X>'; } > log
filter -s a.
cmp log out

# A long log of errors that are all stripped.
yes 'a.h:1:2: error: ‘std::list<std::byte>’' | head -n 200000 > log
filter -s std::
test "$(grep -cxF 'a.h:1:2: error: ‘list<byte>’' out)" = 200000

# Very deep trait objects, with parentheses and lifetimes on one side, and then on both.
boxes() { repeat 100000 "Box<$1dyn Fn() -> "; printf '%s' "$2"; repeat 100000 "$3>"; }
chain() { printf 'Box<'; repeat 100000 "&$1dyn Fn() -> "; printf '%s' "$2"; repeat 100000 "$3"; echo '>'; }
for kind in boxes chain; do
  for right in "$($kind '' 'A<y>' '')" "$($kind '(' 'A<y>' " + 'a)")"; do
    echo "error: expected $($kind '(' 'A<x>' " + 'a)"), found $right" > log
    filter
    { cat log; echo '  differs in argument 1 of A: x vs y'; } | cmp - out
  done
done

# Objects with very many fields in opposite orders, and very deep ones in an argument.
fields() { seq -s ' ' -f 'f%.0f: A<w>;' "$@"; }
echo "error: Type '{ to: A<x>; $(fields 100000) }$link{ $(fields 100000 -1 1) to: A<y>; }'." > log
filter -s a.
{ cat log; echo '  differs in argument 1 of A: x vs y'; } | cmp - out

object() { repeat 100000 "{ $1: B; to: "; printf '%s' "$2"; repeat 100000 '; }'; }
echo "error: Type 'Of<$(object a 'A<x>')>${link}Of<$(object b 'A<y>')>'." > log
filter
head -n 1 out | cmp - log

# A field with a very long name and very many types, and very many fields that never end.
field="$(repeat 1000000 f): $(repeat 100000 'A<w> | ')"
starts="$(repeat 100000 "{ [{ \"a; 'b; \`c ")"
printf '%s\n' "error: Type '{ ${field}A<x> }$link{ ${field}A<y>; $starts" > log
filter
{ cat log; echo '  differs in argument 1 of A: x vs y'; } | cmp - out
