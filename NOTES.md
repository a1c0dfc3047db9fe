# Notes

## Open questions
There are none.

## Rules that must always hold
The known limits in README.md say where the program still falls short of these.

1. Two different types never shorten to the same text within one error, and stripping never hides
   that two bracketed names come from different namespaces.
2. Every alias is defined once in its error, before it's used, and expands to exactly what it
   replaced.
3. File names, line numbers, quoted source code and text that can't be parsed come out as they went
   in, and no line is lost or moved.
4. An argument is removed only if the table says that it's the default.
5. When two types are compared, the place where they differ is never hidden inside an alias,
   whatever else the error mentions.
6. A `differs` line only sets a part against its counterpart. In the wordings that README.md lists,
   it's only ever about the two types that the compiler is comparing, where an aka stands in for the
   type in front of it.
7. Putting stamps on a log's lines changes nothing in the output, except that each of those lines
   has its stamp.
8. However long the plain text after an error runs, it's printed as it comes, at most 1,000 lines
   late.
9. Filling takes `--fill`, changes only signatures and their clauses, and never loses a value or
   mixes two up: each name in a clause either keeps its entry and all its uses, or has its own value
   at every use. Every other rule holds for the filled error.
10. Stripping removes nothing but prefixes that were given, each from the start of a qualified name.
    The order in which they're given doesn't matter.

## Other rules
These are the ones that neither SPEC.md nor README.md gives.

### Where an error ends
- An error or a warning runs from its context lines ("In function…") or its headline to the start of
  the next one, and includes its notes. Errors that a parallel build has mixed together aren't sorted
  out.
- Two progress lines in a row, such as `[ 50%] …` or `make: …`, also end an error.
- Text outside any error is held from its first line with `<` or `[`, or that looks like an excerpt,
  and its 1,000 lines count from there. Notes don't extend it. If it reaches the limit among context
  lines, it ends in front of them, and they begin an error.
- A `help:` or a `note:` in source code, or in a label under it, gives an error no more lines.
- The 1,000th line waits for a possible underline if it has a type in it, would be filled, or reads
  like a headline, a context line or a note. Rule 3 outranks the limit there.
- The limit may part an "expected" line from the "found" line under it. The two types then aren't
  compared, and either may become an alias.

### Lines, source code and colors
- A stamp like `[   12s]` is any spaces, at least one digit and one `s`, in that order. So `[1 2s]`
  and `[s]` aren't stamps.
- Source code is known by its margin, at any indentation, or by a line of just `^` and `~` under it.
  With no margin or indentation, code that has something like `a.c:1: error:` ahead of any quote
  begins a new error.
- Of the labels on a line under an excerpt, only the last is shortened or filled.
- Color codes pass through. A name with one inside isn't read or shortened, and its error keeps its
  defaults. GCC and rustc color just the mismatch, so many comparisons then get no `differs` line.
- Added lines end with CR LF if the error's first line does.
- typetrim doesn't know its own output. A second pass repeats the `differs` lines.

### File names
- A bracketed name that looks like part of a path, such as `gen/a<b>` or `a<b>.cpp`, is left alone,
  and so is a type that contains it. A file name with a space outside its brackets is only known at
  the start of a line, in front of a line number.
- A file name inside a type, as in `Box<(lambda at app.cpp:3:5)>`, keeps its spelling, though it may
  move into a `let` line.
- Stripping knows such a file name by any two of a dot, a slash and a line number. So Go's
  `example.com/model.User` stays too, while a bare `app.cpp` passes for a type. Filling knows it by
  a dot and a line number, as in `src/T/a.cpp:3`.

### Which types are different
- Names that differ in more than spacing are different types, even `vector<int>` and
  `vector<int, allocator<int>>`. If one error has both, the longer one keeps its arguments. If two
  different names could lose defaults and become the same text, the first gets it and the other
  stays whole.
- A name that isn't shortened still counts as one of its error's types, unless it's in source code
  or a progress line.
- An error keeps all its defaults if cutting them would change how it parses, and likewise all its
  prefixes.
- A bracketed name may hold a field such as `'content-type': A`, or a template with `${…}` in it.

### Defaults
- `const K` in a table doesn't match if K is a pointer, a reference or a function.
- A name that follows `::` or `.`, as in `A<B>::vector<…>`, isn't looked up.

### Aliases
- A piece gets an alias if it appears twice and would be 20 bytes or more as shown, or 10 if both
  sides of a comparison have it. Pieces that are spaced differently don't share an alias.
- Four or more arguments in a row that both sides of a comparison have become one alias.
- If an error already has text like `$1`, its aliases take more dollar signs, as in `$$1`.

### Finding comparisons
- Words in the path at the start of a line don't make it a comparison.
- If a line has more than one of the wordings that README.md lists, only the first counts.
- `from type A to type B` counts as `from A to B`. In Go's `type T constrained by C`, A is just T.
- An aka counts inside the quotes too, as an old GCC writes it: `‘Row {aka vector<T>}’`.
- In a wording that README.md doesn't list, an aka is compared with a type that has no brackets, if
  both are quoted on one line, as in `from 'int' to 'Row' {aka 'vector<T>'}`. So `vector<` stays in
  view there. With no aka, such a line isn't seen as a comparison.

### Lining up two types
- In a tuple, a function's type or a list of arguments, names are paired by position. If one side has
  more names with the same head in one position, none of them gets a `differs` line.
- Braces are an object if they start with `name:`, or with a space and a method. Methods go by name
  too, and an index signature by its key's type. Quotes around a name don't matter. The items in
  other braces, such as Go's structs, go by position.
- If two compared arguments can't be lined up, as with `A<x>*` and `A<y>&`, the first place where
  they differ stays in view. So do later ones, as long as names in the same position have the same
  head. A piece that both have may still get an alias, and so may the inside of one with no partner.
- Two types with different outer names and equally many arguments, such as `HashMap<K, V>` and
  `Map<K, W>`, keep the differences in those arguments in view too, in the same way. They get no
  `differs` line, and nor do any others with different outer names.
- A `(dyn A + 'static)` against a `dyn A` gets its own `differs` line if nothing but placeholders
  differs elsewhere in that comparison. The line names those two arguments. Where they're long, it
  shrinks what they share, but by rule 5 the lifetime never goes into an alias.

### `differs` lines
- A `differs` line follows the comparison, its location and its excerpt, with the sides in the
  message's order. Each difference is named once per error, in each order that it's given.
- No `differs` line is printed where two arguments part ways at a compiler's placeholder: `...`, `_`,
  or an `{integer}` or a `{float}` that fits. C's `...` against another parameter gets none either.

### Filling
- A `'` straight after a word opens no quoted text, and a character such as `'a'` doesn't end one.
- An entry is malformed unless it has just one ` = ` outside brackets, with text on both sides. So
  an old GCC's `[with T = int, U = char]` isn't filled.
- Filling goes by spelling even in a literal. So the sign in `'>'` is a bracket, and the `T` in `'T'`
  is a use.
- A use in the left side of an entry that stays has to be whole too, if its value needs that. One in
  the left side of an entry that's filled doesn't count.
- If a signature starts with several `template<…>` in a row, a use in any of them keeps its entry.
- "Ten times as long" is measured before any defaults or same-sided entries go, in bytes between the
  quotation marks. A clause with no entries left counts as nothing.
- A name that filling changed loses its defaults whatever else its error has, even a colored name.
  One that's wholly inside a value wasn't changed, and is shortened like any other.
- Two filled names may lose different defaults, and so become the same text. It takes two lines of a
  table for one name, and each is then one type with the short spelling.

### Stripping
- The word after a prefix may have `$` or letters that aren't ASCII, but can't start with a digit.
- A qualified name may start after `...`, as in Go's `func(...model.User)`.
- A string in double quotes keeps its prefixes anywhere in `‘…’` or `'…'`, even outside brackets.
- Names that clash keep their whole prefixes, as `std::__cxx11::list<…>` and `std::list<…>` do.
  `::Box<…>` and a member, as in `A<B>::Box<…>`, count as a `Box<…>` with none.
- Outside bracketed names, a stripped name can clash with any qualified name in `‘…’` or `'…'`, or in
  the A or B of a wording that README.md lists. In a line with no such quotes, as from javac, Go or
  rustc, so can any other but a single word of small letters. So `Box<app::Key>` stays beside `‘Key’`.
  For this, a lifetime's `'`, an apostrophe and a `'` in a string in double quotes aren't quotes.
- `a::X[]` and `a::X[3]` count as uses of the type `a::X`, so they clash with `b::X`, as well as with
  `b::X<…>`. In an error with no such array, `a::X` and `b::X<…>` don't clash.
