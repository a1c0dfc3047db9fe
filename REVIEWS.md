# Reviews
Bugs 3 and 4 of the first review, and 3 and 5 of the second, are still there. The others are fixed,
and so are the first review's gaps about a stripped mismatch, Go's small letters and TypeScript's
fields.

## 2027-01-07, at c9cc57a
Tried real logs from g++ 12, rustc 1.95, javac 17 and Go 1.26, with and without the options. On
eight of them, the aliases expanded back to the log and numbered source lines were untouched. Stamps,
CR LF, the order of the prefixes and giving the log twice changed nothing else. Also tried wrong
options, a full disk, 13 million mutated or generated lines, and 19 kinds of huge line or error, of
up to 5 MB. Nothing panicked, and no huge input took over 0.4 s. Clang, MSVC and TypeScript weren't
run.

### Bugs, worst first
Each was seen on a real compiler's output.

**1. `--strip` gives two types the same text, if their line has two Rust lifetimes, or a Go string
with `'…'` in it.** With `-s a::`, and with `-s model.`:

    error[E0277]: the trait bound `Key: From<(&'static str, &'static a::Key)>` is not satisfied
    ./m.go:8:27: cannot use find("name = 'bob'") (value of struct type User) as List[model.User] value in variable declaration

`a::Key` and `model.User` should stay, since `Key` and `User` are other types in those errors
(SPEC.md, and rule 1 of NOTES.md). They do stay with one lifetime, or with `"name = bob"`. It prints:

    error[E0277]: the trait bound `Key: From<(&'static str, &'static Key)>` is not satisfied
    ./m.go:8:27: cannot use find("name = 'bob'") (value of struct type User) as List[User] value in variable declaration

**2. An alias hides the mismatch between two of Rust's `Box<dyn …>`.** With no options:

    error[E0308]: mismatched types
      = note: expected struct `Box<(dyn Fn(Vec<String>) -> Result<String, i32> + 'static)>`
                 found struct `Box<dyn Fn(Vec<String>) -> Result<String, u8>>`

rustc writes this when a local variable is passed to a function. `i32` should stay in view (SPEC.md,
and rule 6). NOTES.md lets "the inside of one with no partner" shrink, but here that's all of the
expected argument, which the error has just once. It prints:

    let $1 = dyn Fn(Vec<String>) -> Result<String, i32> + 'static
    error[E0308]: mismatched types
      = note: expected struct `Box<($1)>`
                 found struct `Box<dyn Fn(Vec<String>) -> Result<String, u8>>`
      differs in argument 1 of Box: ($1) vs dyn Fn(Vec<String>) -> Result<String, u8>

**3. `--strip` rewrites the code that GCC suggests.** With `-s db::`:

    y.cpp:2:32: warning: use of old-style cast to ‘enum db::Id’ [-Wold-style-cast]
        2 | auto f(int n) { return (db::Id)n; }
          |                                ^
          |                        ---------
          |                        static_cast<db::Id> (n)

The last line is source code, and should come out as it went in (rule 4). It becomes
`static_cast<Id> (n)`, though there's no `Id` in that scope.

**4. A label moves away from its pointer, if it's one space from the label before it.** With
`-s std::`:

    z.cpp:4:17: error: no match for ‘operator%’ (operand types are ‘std::vector<std::byte>’ and ‘std::vector<int>’)
        4 | received_buffer % expected_codes; }
          | ~~~~~~~~~~~~~~~ ^ ~~~~~~~~~~~~~~
          | |                 |
          | vector<std::byte> vector<int>

NOTES.md says that only a line's last label is shortened, so the last line should stay. It becomes
`vector<byte> vector<int>`, with the second label five columns to the left of its `|`.

### For the owner to decide
README.md or NOTES.md allows each of these, but they could mislead a user.
- **Should stripping hide part of a mismatch?** With `-s v1:: -s v2::`,
  `cannot convert ‘v1::Box<int>’ to ‘v2::Box<long>’` shows two `Box`es and says `int vs long`.
  Mending that wouldn't mend the error.
- **Should Go's types in small letters be kept apart?** With `-s model.`,
  `(variable of type user) as List[model.user]` becomes `(variable of type user) as List[user]`.
- **Should a member be filled?** With `--fill`, GCC's `decltype ((c.size() + size))` and
  `[with int size = 3]` give `decltype ((c.3() + 3))`.
- **May a filled name mix two lines of a table?** With `X<A, B = b1, C = c1>` and
  `X<A, B = b2, C = c2>`, `‘void f(X<T, b2, c1>, X<T, b1, c1>) [with T = int]’` becomes
  `‘void f(X<int>, X<int>)’`. Written with `int` and no clause, the first keeps its `b2`.
- **May a file name that isn't recognized be stripped?** With `-s app.`, `#include<app.h>` in a
  message becomes `#include<h>`, and `Box<(unnamed struct at app.v2 old/x.cpp:3:5)>` loses its `app.`.
- **Should source code be safe behind an unknown prefix, such as MSBuild's `1>`?** With `-s std::`,
  `1>    1 | std::vector<int> v;` loses its `std::`.
- **Should TypeScript's fields be paired by name?** `{ to: Box<x>; }` against
  `{ from: Box<y>; to: Box<z>; }` says `x vs y`, where the mismatch in `to` is `x` against `z`.

## 2027-01-07, at 015b7eb
The code is as in the review above, so its findings stand, and aren't repeated. Gave g++, rustc,
javac and Go 400 generated pairs of types each, which differ in one known place, and checked the
`differs` lines and that the place stays in view. That took twelve formats, including colors, the C
locale, wrapped lines and template trees. Also tried `-fanalyzer`, odd folder names, odd tables and
arguments, and eleven huge errors of up to 5.5 MB. In 186 filled lines from libstdc++, no name was
left in use without its entry. Nothing panicked, and no huge input took over 1.1 s. Clang, MSVC and
TypeScript weren't run.

### Bugs, worst first
Each was seen on a real compiler's output, and needs no option unless one is named.

**1. A `differs` line compares a Rust closure's parameter with its result.** rustc writes this when
`&*f` is passed to a function, and `f` is a `Box<dyn Fn…>`:

    error[E0308]: mismatched types
      = note: expected reference `&dyn Fn(Vec<i32>) -> Vec<String>`
                 found reference `&(dyn Fn(Vec<u8>) -> Vec<String> + 'static)`

The mismatch is `i32 vs u8`, and both sides return `Vec<String>`. README.md says that a `differs`
line is about the same position on both sides, even in a function's type. It adds:

      differs in argument 1 of Vec: i32 vs String

**2. The source code in GCC's `-fanalyzer` warnings is rewritten.**

    an.c:5:3: warning: double-‘free’ of ‘*connection.buffers[slot_index + 1]’ [CWE-415] [-Wanalyzer-double-free]
        |    4 |   free(connection->buffers[slot_index + 1]);
        |    5 |   free(connection->buffers[slot_index + 1]);

These are numbered source lines, and should come out as they went in (rule 4). Both become
`free(connection->$1);`, and their underlines in the whole log no longer fit. With `-s std::`,
`|    4 |   std::array<std::byte, 4> *p = nullptr;` loses both prefixes too.

**3. A `differs` line blames `'_`, a lifetime that rustc left out.**

    error[E0308]: mismatched types
      = note: expected enum `Result<Cow<'static, _>, i32>`
                 found enum `Result<Cow<'_, _>, u8>`

Only `i32 vs u8` should be named: with `u8` changed to `i32`, that program compiles. README.md says
that a `differs` line is never about a part that the compiler left out. It also adds:

      differs in argument 1 of Cow: 'static vs '_

**4. Errors aren't recognized in a folder such as `o'brien` or `01 - intro`.**

    o'brien/a.cpp:2:54: error: cannot convert ‘std::vector<long int>*’ to ‘std::vector<int>*’ in initialization
    o'brien/a.cpp:3:54: error: cannot convert ‘std::vector<long int>*’ to ‘std::vector<int>*’ in initialization

Each should get its `differs` line, as it does in a folder named `plain`. Only the first does. In the
whole log, the second error also uses a `$1` that only the first defines (SPEC.md, and rule 2). With
`01 - intro/a.cpp`, neither gets a `differs` line, and headlines aren't shortened at all, even with
`-d tables/cpp.txt`.

**5. A map keeps its defaults if its key is a local class.** With `-d tables/cpp.txt`:

    k.cpp:3:92: error: no matching function for call to ‘std::map<f()::Key, int, std::less<f()::Key>, std::allocator<std::pair<const f()::Key, int> > >::at(int, int)’

It should become `std::map<f()::Key, int>`, as with a key named `Top`. NOTES.md only excepts a
pointer, a reference or a function. The line comes out unchanged. A hand-written line with Clang's
`(anonymous namespace)::Key` keeps its defaults too.

### For the owner to decide
README.md or NOTES.md allows each of these, but they could mislead a user.
- **May a comparison that isn't recognized lose both its types?** After GCC's "In function" line has
  named them, it prints `inconsistent deduction for auto return type: ‘$1’ and then ‘$2’`.
- **Should the operands of `[]` be compared?** Indexing a `vector<vector<int>>` by a `vector<long>`
  says `std::vector<int> vs long int`, though those were never meant to match.
- **Should javac's captured types be looked up?** Two lists of `? extends …` may get just
  `CAP#1 vs CAP#2`, and the real mismatch, in the `where` lines below, may go into an alias.
- **Should a type that GCC wraps be compared?** With `-fmessage-length=100`, it prints
  `cannot convert ‘$1*’ to ‘Box<const Box<Omega`, with the other side's `Alpha` hidden in `$1`.
