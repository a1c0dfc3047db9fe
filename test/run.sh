#!/bin/sh
# Tests the built program, $PROGRAM, on real pipes. It runs in an empty folder.
set -eu

echo 'vector<T, A = allocator<T>>' > table

# Bytes that aren't UTF-8, a byte-order mark, CR LF and a missing last line break all survive.
printf '\357\273\277a\377.c:1: error: vector<int, allocator<int> > \000\r\nend' > log
printf '\357\273\277a\377.c:1: error: vector<int> \000\r\nend' > expected
"$PROGRAM" --defaults table log | cmp - expected
cat log | "$PROGRAM" --defaults table | cmp - expected

code=0
"$PROGRAM" missing 2> err || code=$?
test "$code" = 2
grep -q 'no such file or folder' err

# An error comes out as soon as the next one starts, while the build is still running.
mkfifo to_filter from_filter
"$PROGRAM" --defaults table < to_filter > from_filter &
exec 3> to_filter 4< from_filter
printf 'a.c:1: error: vector<int, allocator<int> >\na.c:2: error: second\n' >&3
test "$(timeout 30 head -n 1 <&4)" = 'a.c:1: error: vector<int>'
exec 3>&-
test "$(cat <&4)" = 'a.c:2: error: second'
wait $!

# So does test output after a warning, though no other error follows.
"$PROGRAM" < to_filter > from_filter &
exec 3> to_filter 4< from_filter
{ echo 'a.c:1: warning: last'; seq 1000; seq -f 'test<%g>' 1001; } > log
cat log >&3
timeout 30 head -n 2001 <&4 > out
head -n 2001 log | cmp - out
exec 3>&-
test "$(cat <&4)" = 'test<1001>'
wait $!
