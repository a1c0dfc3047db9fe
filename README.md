# typetrim

typetrim makes a failed build's log easier to read, when its type names are long enough to fill a
screen. It removes default arguments, gives recurring pieces short aliases, and says where two
compared types differ. It reads names of the forms `Name<…>` and `Name[…]`, and knows how GCC,
Clang, MSVC, rustc, javac, Go and TypeScript word their errors.

## Shortening a log
From this folder, build the program and run it on the sample log:

    stet release -o out/typetrim
    out/typetrim --defaults tables/cpp.txt examples/gcc.log

The sample log has this error:

    a.cpp:9:8: error: cannot convert ‘std::map<std::basic_string<char>, std::vector<long int, std::allocator<long int> > >’ to ‘std::map<std::basic_string<char>, std::vector<int, std::allocator<int> > >’
        9 |   save(index);
          |        ^~~~~

typetrim prints it like this:

    let $1 = std::basic_string<char>
    a.cpp:9:8: error: cannot convert ‘std::map<$1, std::vector<long int> >’ to ‘std::map<$1, std::vector<int> >’
        9 |   save(index);
          |        ^~~~~
      differs in argument 1 of std::vector: long int vs int

Three things have changed:

- Each `std::allocator<…>` has gone, because the table says that it's a vector's default.
- The `let` line defines an alias. Wherever this error has `$1`, the compiler wrote
  `std::basic_string<char>`. Each error has its own aliases, so the next one's `$1` may mean something
  else.
- The `differs` line says where the two types part ways. As the vector's first argument, one
  has `long int` and the other has `int`.

You can also pipe a build into it, and read the errors while the build runs:

    make 2>&1 | out/typetrim --defaults tables/cpp.txt

Turn the compiler's colors off, since typetrim doesn't shorten a name that has a color code in it.

## Options
    typetrim [OPTIONS] [FILE]

typetrim reads FILE, or standard input if FILE is `-` or is left out. It writes to standard output.

| Option | What it does |
|-|-|
| `-d`, `--defaults TABLE` | Removes the default arguments that TABLE lists. It can be given more than once. |
| `-f`, `--fill` | Puts the values of GCC's `[with …]` clauses into their signatures. |
| `-s`, `--strip PREFIX` | Removes a namespace, such as `std::`, from bracketed names. It can be given more than once. |
| `-h`, `--help` | Lists the options. |

It exits with 0 whatever the log says, and with 2 for a wrong option, a bad table, a file that it
can't read or output that it can't write. To keep a build's own exit code, use your shell's
`set -o pipefail`.

## Tables of defaults
A table says which arguments are defaults, and without one, no argument is removed. The folder
tables/ has a table for C++ and one for Rust, and you can write your own. Each line is like a
template's declaration:

    # A default can use the parameters before it.
    std::vector<T, A = std::allocator<T>>
    Generator[Yield, Send = None, Return = None]

The name has to be spelled as the compiler spells it. If compilers write a default in several ways,
give the name a line for each. Spacing doesn't matter, and nor do `class` and `struct`.

## Which types are compared
Comparisons are found by their wording. One that typetrim doesn't know may be missed, or paired
wrongly. In each of these wordings, only A and B are compared, even if one has no brackets:

- `could not convert EXPRESSION from A to B`, and likewise with `cannot convert`
- `SIGNATURE: cannot convert argument N from A to B`
- `cannot convert A to B for argument N to SIGNATURE`
- `cannot use EXPRESSION (… of … type A) as B …`
- `can't compare A with B`
- `comparison between distinct pointer types A and B`
- `invalid ‘static_cast’ from type A to type B`, likewise with C++'s other named casts, and
  `invalid cast from type A to type B`
- `incomparable types: A and B`
- `Type A is not assignable to type B`, whatever words A and B hold, and likewise
  `Argument of type A is not assignable to parameter of type B`

Elsewhere it goes by words such as "expected … found" or "convert … to", and compares the names on
either side of them. When a type is followed by `{aka …}` or `(aka …)`, the type inside the aka is
compared in its place. A name that isn't compared is shortened like any other text of its error.

Where just one side has rustc's `(dyn … + 'static)`, with any lifetime, the sides are lined up as if it
were a plain `dyn …`, and both are printed as they came. The lifetime is only named if nothing else
differs.

The fields of TypeScript's objects are paired by name, in any order, ignoring `?` and `readonly`. A
field with no partner gets no `differs` line, and a function's parameters go by position. Where an
object is an argument, as in `Box<{ … }>`, and its fields don't line up, the line quotes them all.

## Filling in GCC's `[with …]` clauses
GCC prints a signature with its parameters' names, and gives their values afterwards. `--fill` puts
the values in. Along with `--defaults tables/cpp.txt`, it turns this

    ‘void std::vector<_Tp, _Alloc>::push_back(const value_type&) [with _Tp = Pkg; _Alloc = std::allocator<Pkg>; value_type = Pkg]’

into this:

    ‘void std::vector<Pkg>::push_back(const Pkg&)’

A use of a name is that whole word, unless it follows `::`. **Filling goes by spelling, so a real
type with a parameter's name is replaced too.** An entry stays, with all its uses, if:

- It has no name, as in `bool <anonymous> = true`, another has the same name, or the signature
  doesn't use it.
- It has a use in a `template<…>` that starts the signature, in another `[with …]`, or in a file name
  that has a line number.
- Its value is a pack, such as `{int, char}`, or uses a name in the clause.
- Its value has `*`, `&`, `(`, `[`, `const` or `volatile` outside its angle brackets, and some use
  isn't a whole argument or parameter. With `T = int*`, `const T&` doesn't mean `const int*&`.

The left side of an entry that stays is filled too. A bracketed name that filling changed loses its
defaults, even if the error has its short spelling, and an entry whose sides are then the same goes.
The error is then shortened and compared as if the compiler had written it that way.

A clause only counts at the very end of a text in `‘…’` or `'…'`, outside source excerpts and progress
lines. A text isn't filled if it has a color code, a malformed entry or unbalanced brackets, or if it
would get over ten times as long. The sign in `(N > 3)` counts as a bracket.

## Stripping namespaces
`--strip` removes the prefixes that you give it, in any order. For example,
`-s std:: -s std::__cxx11::` turns this

    ‘std::map<std::__cxx11::basic_string<char>, std::byte>’

into this:

    ‘map<basic_string<char>, byte>’

A prefix is one or more words, each followed by `::` or `.`, as in `java.util.`. Its words are ASCII
letters, digits and `_`, and don't start with a digit.

Prefixes go from the qualified name in front of a name's brackets, and from each one between them.
Each loses the longest prefix that it starts with and that a word follows, just once. So `std::`
doesn't touch `mystd::a`, `lib::std::a`, `::std::a` or `A<B>::std::a`. Strings in double quotes and
file names stay, and so does all text outside bracketed names, such as `‘std::string’` on its own.

**Two types that would become the same text both keep their prefixes** in that error. With
`-s a:: -s b::`, `a::Pair<a::Key, b::Key>` becomes `Pair<a::Key, b::Key>`. So do two bracketed names
that would seem to be from one namespace, whatever their arguments are, as with
`boost::shared_ptr<Derived>` and `std::shared_ptr<Base>`. This goes by spelling, so every
`std::vector<…>` also stays in an error where GCC has written `vector<int>`.

Outside brackets and the quotes `‘…’` and `'…'`, a word in small letters, such as Go's `user`, only
counts as a type in the A or B of a wording that's listed below. Elsewhere, `model.user` may be
stripped to look like it.

Filling and the removal of defaults come first, so tables keep their full spellings. Aliases and
`differs` lines are worked out from the shorter text.

## Stamped logs
Build services often put a time in front of each line. A line may have one of these stamps at its very
start, followed by one space or the line's end:

- `[   12s]`, with any number of spaces
- `#8 12.34`
- `2027-01-07T18:49:04Z`, with or without a fraction of a second, and with or without `[…]` around it

Each line is judged alone. It's read as if the stamp and that space weren't there, and printed with
both. The lines that typetrim adds have no stamp.

No other prefix is skipped, and nor is a second stamp. Behind one, typetrim can't tell source code
from messages, or where an error ends, so remove it first, as with `cut -d' ' -f2-`.

## Folder names
Errors in a folder such as `o'brien` or `01 - intro` are read like any others, with two limits.

A path may only have a `'` or a `’` straight after a word, and no other quotation mark. So errors in
`rock 'n' roll` may run together.

A line that starts like `12 - `, `12 + ` or `12 ~ ` is a suggested edit, and is left alone, unless a
path runs from there to its first colon. A path has any two of a slash, an extension, and a line
number or GCC's "In function…" after it. It has none of `; = { | * <`, and no tab, `//`, `::`, space
before a slash or two spaces in a row. So errors in `01 - a=b` aren't shortened, and an edit whose
unindented code reads like a path, as in `12 - see src/a.rs:3: …`, is taken for an error.

## Long output
An error is printed once it ends. That's at the latest 1,000 lines after its last headline, context
line, or `note:` or `help:` line. The 1,000th line still belongs to it, and what follows is read
like the start of a new log. Text outside any error is likewise taken 1,000 lines at a time at most.

There's one exception. If the 1,000th line may be source code, typetrim waits for the next. If that
one underlines it, they're printed together, so that the code isn't shortened or filled.

## Known limits
- `--strip` rewrites some text that isn't a type: the code that GCC suggests under an excerpt, as in
  `static_cast<db::Id>`, a file name that it doesn't recognize, as in `#include<app.h>`, and source
  code behind MSBuild's `1>`.
- `--fill` fills a member that has a parameter's name, so `c.size()` may become `c.3()`. It may also
  mix two lines of a table, so that names with different arguments come out the same.
- A `differs` line may blame Rust's `'_`, which is only a lifetime that rustc left out. It may also
  compare the operands of `[]`, which were never meant to match.
- An alias may hide the mismatch if it's behind javac's `CAP#1`, in a type that GCC wraps over
  several lines, or in a wording that typetrim doesn't know. A wrapped type may also get a wrong
  `differs` line.
- A label under an excerpt may move away from its pointer, if it's one space from the label before it.
- A map whose key is a local class, such as `f()::Key`, keeps its defaults.
- In a headline like `error[E0271]: expected A, found B`, the code in brackets passes for a compared
  name. So a part that A and B share may miss its alias.

## What's proved, and what's tested
The proofs and the check are about one error at a time, and about bytes, color codes included.
Reading the options, the tables and the log, finding the names and arguments in them, and writing the
output are only tested.

With `--fill`, "the error" means the text after filling. Filling itself removes the defaults of the
names that it changes, and the rules and the check below don't cover those cuts.

These things are proved:
- An error's output starts with one `let` line for each alias, numbered from 1. No text gets two
  aliases, and a definition uses only those above it. Each alias expands to exactly what it replaced,
  and no other text looks like one, even if the error has a `$1` of its own. Choosing the pieces, and
  that each fits on one line, are only tested.
- With its aliases expanded, the output has all of the error in order, apart from removed arguments
  and prefixes. With no table, no argument is removed, and without `--strip`, no prefix is. What's
  added, and that it goes between lines, are only tested.
- Only a name's last arguments are ever cut, and only if one line of the table gives them all as its
  defaults, apart from spacing, `class` and `struct`. That every default which can go does is only
  tested, as are NOTES.md's exceptions for `const K` and for `A<B>::vector<…>`.
- Each piece that stripping cuts is one of the given prefixes. Of those that are found to fit a name,
  the longest is picked, whatever their order. Finding the ones that fit, and cutting only at the
  start of a qualified name, are only tested.
- When names are picked to lose their defaults, no two different ones end up with the same name and
  arguments. When they're picked to lose their prefixes, no two different qualified names of one kind
  end up the same, whatever their arguments are. A name is only passed over to avoid that. That all of
  an error's types are considered, that each is given the right kind, bracketed or not, and that just
  the picked ones are cut, is only tested.
- Dividing the log into errors loses, repeats and moves no byte. Where it divides is only tested.
- A name is only picked for filling if just one entry has it, and the signature uses it. Each use
  that's found gets that entry's value, and no other word gets one. All the other entries are picked
  to stay. Finding the uses and entries, picking every name that can go, and writing the filled text
  are only tested.

This is checked on every error that loses an argument or a prefix:
- Different bracketed names, at any depth, never shorten to the same text. The cut text is parsed
  again, and if two have become alike, the error keeps its defaults. The same is then done for its
  prefixes. It's proved that neither step skips this check, and that it compares every pair that it's
  given. That it's given all the names, and told rightly which are alike, is only tested. **The check
  doesn't cover types without brackets,** such as `a::Key` and `Key`.

These things are only tested, with examples, generated types and jumbled text. **The known limits
above are exceptions to them.**
- File names, line numbers, source excerpts, progress lines and broken names are printed as they
  came, even where the same text is shortened elsewhere in the error. That includes the numbered
  lines in GCC's `-fanalyzer` warnings, with any options.
- Stamps and folder names change nothing else in the output, within the limits above.
- Each error in a log of several defines its own aliases, and no line is added inside an excerpt,
  unless the limit of 1,000 lines falls there.
- Errors and other text end at that limit, and are printed then, even from a pipe that stays open.
- Every difference between compared types stays in view, at any depth and with or without a table,
  and is named if the types line up. NOTES.md says what may shrink if they don't.
- A `differs` line is about the same position or field on both sides, even in a tuple, a function's
  type or a `(dyn … + 'static)`, and never about a part that the compiler left out.
- In the wordings listed above, and with an aka, nothing but the two types is compared.
- Filling follows the rules above, changes only signatures and their clauses, and loses or moves no
  line.
- Stripping follows the rules above, keeps types without brackets apart too, and gives the same
  output for any order of the prefixes.
- The built program handles names 100,000 levels deep, a clause of 100,000 entries, a log of 200,000
  errors, and 500,000 lines of test output.

The wordings of Clang, MSVC and TypeScript were only tried on hand-written samples.
