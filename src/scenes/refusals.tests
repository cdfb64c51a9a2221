// A run that can't start says why, and writes nothing.
import server/scenarios { CommandResult, read_file, run_command, write_file }
import ../main { with_tool }

fn expect_refusal(arguments: Str, message: Str) {
  expect run_command(arguments) == CommandResult { exit_code: 2, stderr: "reterm: {message}\n" }
  expect read_file("new/a.md") is none
}

test "a run that can't start writes nothing" with scenarios {
  with_tool(() => {
    expect_refusal(
      "a.md -g keep -o new",
      "keep: line 1: expected an old term, a tab and a new term",
    )
    write_file("blank", "cat\t \n")
    write_file("twice", "cat\tdog\n\nCAT\tlion\n")
    expect_refusal("a.md -g blank -o new", "blank: line 1: a term is blank")
    expect_refusal("a.md -g twice -o new", "twice: line 3: this old term is already on line 1")
    expect_refusal("a.md -g pairs -p gone -o new", "gone: no such file or folder")
    expect_refusal("a.md ./a.md -g pairs -o new", "a.md and ./a.md would have the same new file")
    expect run_command("-g pairs -o new").exit_code == 2
  })
}

test "a third column that isn't an article is refused, and so is a fourth" with scenarios {
  with_tool(() => {
    write_file("the", "socket\tendpoint\tan\nerror\tfault\tthe\n")
    write_file("four", "socket\tendpoint\tan\n\nerror\tfault\ta\tan\n")
    expect_refusal("a.md -g the -o new", "the: line 2: the third column can only be a or an")
    expect_refusal("a.md -g four -o new", "four: line 3: there are more than three columns")
  })
}

test "a second glossary or output folder is refused, and doesn't hide the first" with scenarios {
  with_tool(() => {
    expect_refusal("a.md -g pairs -g other-pairs -o new", "--glossary was given twice (see --help)")
    expect_refusal("a.md -g pairs -o old -o new", "--out was given twice (see --help)")
  })
}
