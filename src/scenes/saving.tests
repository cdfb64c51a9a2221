// No file is overwritten, and a new one is whole or missing, whatever fails or runs beside it.
import server/scenarios {
  CommandResult, check_all_or_nothing, check_concurrent, read_file, run_command, write_file,
}
import ../main { counts, with_tool }

test "no file is overwritten, whether it's an input or an earlier output" with scenarios {
  with_tool(() => {
    expect run_command("part/b.md -g pairs -o .") == CommandResult {
      exit_code: 1,
      stdout: counts(0, 0, 0),
      stderr: "reterm: part/b.md: it already exists\n",
    }

    expect read_file("part/b.md") == "Cat and cat"
    for _ in 0..2 {
      expect run_command("part/b.md -g pairs -o new") == CommandResult { stdout: counts(2, 0, 0) }
    }

    expect run_command("part/b.md -g other-pairs -o new").exit_code == 1
    expect read_file("new/part/b.md") == "Dog and dog"
  })
}

test "a file that only begins like the new one, or stops short of it, isn't taken for it"
    with scenarios {
  with_tool(() => {
    write_file("new/part/b.md", each("Dog and dog.", "Dog and do", ""))
    expect run_command("part/b.md -g pairs -o new") == CommandResult {
      exit_code: 1,
      stdout: counts(0, 0, 0),
      stderr: "reterm: new/part/b.md: it already exists\n",
    }
  })
}

test "whatever fails, a new file is whole or missing" with scenarios {
  with_tool(() => check_all_or_nothing("part/b.md -g pairs -o new"))
}

test "whatever fails, a file that's added to a folder is whole or missing" with scenarios {
  with_tool(() => {
    write_file("new/part/old.md", "old")
    check_all_or_nothing("part/b.md -g pairs -o new")
  })
}

test "two runs at once act as if one ran after the other" with scenarios {
  with_tool(() => check_concurrent("a.md -g pairs -o new", "a.md -g other-pairs -o new", busy: [
    "it's busy",
  ]))
}

test "two runs at once can add to the same folders, in either order" with scenarios {
  with_tool(() => {
    write_file("new/part/old.md", "old")
    check_concurrent("a.md part/b.md -g pairs -o new", "part/b.md a.md -g pairs -o new")
  })
}

test "two runs at once can fill one new folder" with scenarios {
  with_tool(() => {
    write_file("part/c.md", "dog")
    other = each("part/c.md -g pairs", "part/b.md -g pairs", "part/b.md -g other-pairs")
    check_concurrent("part/b.md -g pairs -o new", "{other} -o new")
  })
}
