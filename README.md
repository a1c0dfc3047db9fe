# typetrim

Shortens the enormous type names in a build log. It removes default arguments, gives recurring
pieces short aliases, and says where two compared types differ. It reads `Name<…>` and `Name[…]`,
and knows how GCC, Clang, MSVC, rustc, javac, Go and TypeScript word their errors.

Build it with `stet release -o out/typetrim`, and then give it a log or a pipe:

    out/typetrim --defaults tables/cpp.txt examples/gcc.log
    make 2>&1 | out/typetrim --defaults tables/cpp.txt

The first command turns this

    a.cpp:9:8: error: cannot convert ‘std::map<std::basic_string<char>, std::vector<long int, std::allocator<long int> > >’ to ‘std::map<std::basic_string<char>, std::vector<int, std::allocator<int> > >’
        9 |   save(index);
          |        ^~~~~

into this:

    let $1 = std::basic_string<char>
    a.cpp:9:8: error: cannot convert ‘std::map<$1, std::vector<long int> >’ to ‘std::map<$1, std::vector<int> >’
        9 |   save(index);
          |        ^~~~~
      differs in argument 1 of std::vector: long int vs int

It exits with 0 whatever the log says, and with 2 for a wrong option, a bad table or a file that it
can't read. To keep a build's own exit code, use your shell's `set -o pipefail`.

## Which types are compared
Comparisons are found by their wording. One that typetrim doesn't know may be missed, or paired
wrongly. In each of these wordings, only A and B are compared, even if one has no brackets:

- `could not convert EXPRESSION from A to B`, and likewise with `cannot convert`
- `SIGNATURE: cannot convert argument N from A to B`
- `cannot convert A to B for argument N to SIGNATURE`
- `cannot use EXPRESSION (… of … type A) as B …`

Elsewhere it goes by words such as "expected … found" or "convert … to", and compares the names on
either side of them. When a type is followed by `{aka …}` or `(aka …)`, the type inside the aka is
compared in its place. A name that isn't compared is shortened like any other text of its error.

## Tables of defaults
`--defaults TABLE`, or `-d`, can be given more than once. Without it, no argument is removed.
tables/ has one for C++ and one for Rust. Each line is like a template's declaration:

    # A default can use the parameters before it.
    std::vector<T, A = std::allocator<T>>
    Generator[Yield, Send = None, Return = None]

The name has to be spelled as the compiler spells it. If compilers write a default in several ways,
give the name a line for each. Spacing doesn't matter, and nor do `class` and `struct`.

## What's proved, and what's tested
Proved:
- Putting aliases into a line, and expanding them again, gives back exactly the same bytes. A
  definition uses only earlier aliases, and no text gets two aliases. Choosing them, and printing
  them as `$1` with the definitions first and no clash with the error's own text, are only tested.
- Of the names in an error that ask to lose their defaults, or have none, two with different heads
  or lists of arguments never end up with the same ones. A name is only refused if a different one
  has or wants its short form. Finding the names and cutting the text are only tested, so the whole
  rule, that different types never shorten to the same text, rests on tests too.
- Dividing the log into errors loses, repeats and moves no byte. Where it divides is only tested.

Tested, with examples, generated types and jumbled text:
- The printed output, with its aliases expanded and its added lines dropped, is the input.
- Defaults that match the table are removed, and nothing else is.
- File names, line numbers, source excerpts and broken brackets are left alone.
- A difference between compared types stays in view, and is named.
- In the wordings listed above, and with an aka, nothing but the two types is compared.
- The built program handles names 100,000 levels deep, and a log of 200,000 errors.

The wordings of Clang, MSVC and TypeScript were only tried on hand-written samples.
