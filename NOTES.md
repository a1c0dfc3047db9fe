# Notes

## Open questions
- **Are `vector<int>` and `vector<int, allocator<int>>` two different types?** A table can be wrong,
  and "cannot convert X to X" helps nobody. So names that differ in more than spacing count as
  different, and if one error has both, the longer one keeps its arguments.
- **What does an alias replace?** Defaults are removed first. An alias expands, byte for byte, to the
  text that was left. With no table, that's the compiler's own text.
- **Is there a table if none is supplied?** No. Nothing is removed without `--defaults`.
- **May a file name inside a type be aliased,** as in `(lambda at a.cpp:3:5)`? It's part of the type,
  so it moves into the alias's definition with the rest, spelled as it was.

## Rules that must always hold
1. Two different types never shorten to the same text within one error.
2. Every alias is defined once in its error, before it's used.
3. Every alias expands to exactly what it replaced.
4. File names, line numbers, quoted source code and text that can't be parsed come out as they went
   in, and no line is lost or moved.
5. An argument is removed only if the table says that it's the default.
6. When two types are compared, the place where they differ is never hidden inside an alias.
