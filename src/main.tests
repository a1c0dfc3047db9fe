// These tests run the real main on a simulated machine.
import server/scenarios { CommandResult, run_command, start_command }
import ./helpers/samples { cpp_table }

const log = """
  [1/2] Building a.o
  a.cpp:1: error: a_long_template<char> a_long_template<char>
  a.cpp:2: error: a_long_template<long>
  a.cpp:3: note: a_long_template<long> a_long_template<char>
  """

const shortened_log = """
  [1/2] Building a.o
  let $1 = a_long_template<char>
  a.cpp:1: error: $1 $1
  let $1 = a_long_template<long>
  a.cpp:2: error: $1
  a.cpp:3: note: $1 a_long_template<char>
  """

const rust_table: Str = embed "../tables/rust.txt"

fn with_tool(scene: fn()) {
  scenarios.run(
    main,
    autostart: false,
    files: [("log", log), ("cpp", cpp_table), ("rust", rust_table), ("bad", "# ok\na<T, T>")],
    scene,
  )
}

test "each error has its own aliases, from a file or from standard input" with scenarios {
  with_tool(() => {
    expect run_command("log") == CommandResult { stdout: shortened_log }
    expect run_command("", input: log) == CommandResult { stdout: shortened_log }
    expect run_command("-", input: log) == CommandResult { stdout: shortened_log }
    expect run_command("", input: "") == CommandResult {}
    expect run_command("", input: "a\r\n\n\rb") == CommandResult { stdout: "a\r\n\n\rb" }
  })
}

test "a missing log or a wrong option exits with 2" with scenarios {
  with_tool(() => {
    expect run_command("x")
      == CommandResult { exit_code: 2, stderr: "typetrim: \"x\": no such file or folder\n" }
    expect run_command("--wrong").exit_code == 2
    expect run_command("--help").stdout.contains("usage")
  })
}

test "a reader that goes away ends the tool with 141" with scenarios {
  with_tool(() => {
    process = start_command("log")
    process.close_output()
    expect process.wait_for_exit(1m) == 141
  })
}

test "defaults come from every table that's supplied, and from nowhere else" with scenarios {
  input = "std::vector<int, std::allocator<int> > Vec<u8, Global>"
  with_tool(() => {
    expect run_command("--defaults cpp -d rust", input: input).stdout == "std::vector<int> Vec<u8>"
    expect run_command("", input: input).stdout == input
  })
}

test "a missing or bad table exits with 2, before any output" with scenarios {
  with_tool(() => {
    expect run_command("-d x log")
      == CommandResult { exit_code: 2, stderr: "typetrim: \"x\": no such file or folder\n" }
    expect run_command("-d bad log") == CommandResult {
      exit_code: 2,
      stderr: "typetrim: bad:2: two parameters have the same name\n",
    }
  })
}

test "a wrong prefix is shown, and exits with 2 before any output" with scenarios {
  wrong = each("boost", "::std::", "lib:", "1a.", "größe::")
  with_tool(() => {
    ran = run_command(
      "-s std:: --strip {wrong}",
      input: "a.cpp:1:2: error: ‘boost::optional<int>’ is private\n",
    )
    expect ran.exit_code == 2 and ran.stdout == "" and ran.stderr.contains(wrong)
  })
}

test "two tables can spell one default, and twins or colors keep theirs" with scenarios {
  twins = """
    a.cpp:1:2: error: ‘vec<int, alloc<int> >’ hides ‘vec<int>’ in ‘vec<long, alloc<long> >’
    a.cpp:2:2: error: ‘vec<int, Global>’ hides ‘vec<int, alloc<int> >’
    a.cpp:3:2: error: ‘\u{1b}[01mvec<int, Global>\u{1b}[m’ is private
    a.cpp:4:2: error: ‘vec<int, Global>’ hides ‘vec<\u{1b}[01mchar\u{1b}[m>’

    """
  expected = """
    a.cpp:1:2: error: ‘vec<int, alloc<int> >’ hides ‘vec<int>’ in ‘vec<long>’
    a.cpp:2:2: error: ‘vec<int>’ hides ‘vec<int, alloc<int> >’
    a.cpp:3:2: error: ‘\u{1b}[01mvec<int>\u{1b}[m’ is private
    a.cpp:4:2: error: ‘vec<int, Global>’ hides ‘vec<\u{1b}[01mchar\u{1b}[m>’

    """
  (one, two) = ("vec<T, A = alloc<T>>\n", "# Another spelling.\nvec<T, A = Global>\n")
  scenarios.run(main, autostart: false, files: [("one", one), ("two", two), ("log", twins)], () => {
    expect run_command("-d one --defaults two log") == CommandResult { stdout: expected }
  })
}

test "a table can't have a default in front of a parameter with none" with scenarios {
  scenarios.run(main, autostart: false, files: [("table", "Box<T>\nPair<A = int, B>\n")], () => {
    expect run_command("-d table", input: "a.cpp:1:2: error: ‘Box<int>’ is private\n")
      == CommandResult {
        exit_code: 2,
        stderr: "typetrim: table:2: every parameter after one with a default needs a default too\n",
      }
  })
}
