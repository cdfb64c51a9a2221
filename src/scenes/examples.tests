// The owner's examples of whole runs.
import server/scenarios { CommandResult, read_file, run_command, write_file }
import ../main { with_tool }
import ./helpers { expect_page, new_files }

test "terms swap, the earliest and then the longest wins, and capitals are carried over"
    with scenarios {
  expect_page(
    "left\tright\nright\tleft\nuser\tmember\nuser name\tlogin id\nname field\tlabel\n"
      + "sign in\tlog on\n",
    "",
    "Left, RIGHT. The user name field, a name field, the User Name, a user. "
      + "Sign In, Sign in, SIGN IN, design in.\n",
    "Right, LEFT. The login id field, a label, the Login Id, a member. "
      + "Log On, Log on, LOG ON, design in.\n",
    "1\tleft\tright\n1\tright\tleft\n1\tuser\tmember\n2\tuser name\tlogin id\n"
      + "1\tname field\tlabel\n3\tsign in\tlog on\n",
  )
}

test "terms are found in other scripts, a letter at a time" with scenarios {
  expect_page(
    "設定\t環境\nкот\tпёс\nstraße\tweg\ncafé\tbar\ncafe\tshop\n",
    "",
    "新しい設定を開く。Кот, который. Straße, STRAẞE, STRASSE. café, cafe\u{301}.\n",
    "新しい環境を開く。Пёс, который. Weg, WEG, STRASSE. bar, cafe\u{301}.\n",
    "1\t設定\t環境\n1\tкот\tпёс\n2\tstraße\tweg\n1\tcafé\tbar\n0\tcafe\tshop\n",
  )
}

test "two lists protect an article and two phrases" with scenarios {
  with_tool(() => {
    write_file("a.md", "Plan A socket, a socket, a socket wrench, a Socket Set.\n")
    write_file("terms.tsv", "socket\tendpoint\tan\n")
    write_file("keep.txt", "Plan A\rsocket wrench\r")
    write_file("more.txt", "\u{feff}socket set\r\n")
    expect run_command("a.md -g terms.tsv -p keep.txt -p more.txt -o new")
      == CommandResult { stdout: "2\tsocket\tendpoint\n" }
    expect read_file("new/a.md") == "Plan A endpoint, an endpoint, a socket wrench, a Socket Set.\n"
  })
}

test "the limits that could surprise a writer are as README.md says" with scenarios {
  expect_page(
    "terms of use\tterms of service\nhe\tthey\n500\t600\nmaster\tmain\n",
    "",
    "See the Terms of Use: he's paid 1,500.\n\n- A lone ` here\n- Run `git push master`\n\n"
      + "Run `git push master`\n",
    "See the Terms of service: they's paid 1,600.\n\n- A lone ` here\n- Run `git push main`\n\n"
      + "Run `git push master`\n",
    "1\tterms of use\tterms of service\n1\the\tthey\n1\t500\t600\n1\tmaster\tmain\n",
    " -m",
  )
}

test "a page whose new name is taken isn't counted" with scenarios {
  with_tool(() => {
    write_file("a.md", "master\n")
    write_file("b.md", "master, master\n")
    write_file("terms.tsv", "master\tmain\n")
    write_file("new/b.md", "mine\n")
    expect run_command("a.md b.md -g terms.tsv -o new") == CommandResult {
      exit_code: 1,
      stdout: "1\tmaster\tmain\n",
      stderr: "reterm: new/b.md: it already exists\n",
    }

    expect read_file("new/a.md") == "main\n" and read_file("new/b.md") == "mine\n"
  })
}

test "a page that's missing doesn't stop the next" with scenarios {
  with_tool(() => {
    write_file("a.md", "Master\n")
    write_file("terms.tsv", "master\tmain\n")
    expect run_command("gone.md a.md -g terms.tsv -o new") == CommandResult {
      exit_code: 1,
      stdout: "1\tmaster\tmain\n",
      stderr: "reterm: gone.md: no such file or folder\n",
    }

    expect new_files() == ["new/a.md"] and read_file("new/a.md") == "Main\n"
  })
}

test "a term or a page that's given twice stops the run" with scenarios {
  with_tool(() => {
    (pages, pairs, message) = each(
      (
        "a.md",
        "master\tmain\n\nMASTER\ttrunk\n",
        "terms.tsv: line 3: this old term is already on line 1",
      ),
      ("a.md ./a.md", "master\tmain\n", "a.md and ./a.md would have the same new file"),
    )
    write_file("a.md", "master\n")
    write_file("terms.tsv", pairs)
    expect run_command("{pages} -g terms.tsv -o new")
      == CommandResult { exit_code: 2, stderr: "reterm: {message}\n" }
    expect new_files() == []
  })
}
