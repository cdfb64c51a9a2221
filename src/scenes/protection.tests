// A protected phrase is never touched, however it's listed or written.
import server/scenarios { CommandResult, read_file, run_command, write_file }
import ../main { counts, with_tool }
import ./helpers { expect_page }

test "every list of protected phrases applies" with scenarios {
  with_tool(() => {
    write_file("keep-more", "sign in")
    expect run_command("a.md -g pairs -p keep -p keep-more -o new").stdout == counts(1, 1, 0)
  })
}

test "a protected phrase is safe in a list with CR line ends, or one that cat has joined"
    with scenarios {
  with_tool(() => {
    write_file("keep", each("Visa\rhot dog\r", "\u{feff}Visa\r\n\u{feff}hot dog\r\n"))
    expect run_command("a.md -g pairs -p keep -o new") == CommandResult { stdout: counts(1, 1, 1) }
    expect read_file("new/a.md") == "Log On, dog.\nA hot dog for the CAT.\n"
  })
}

test "a protected phrase is safe between underscores" with scenarios {
  expect_page(
    "master\tmain\n",
    "Visa Master Card\n",
    "_Visa Master Card_ and __Visa Master Card__, Visa Master Cards, _master_, master\n",
    "_Visa Master Card_ and __Visa Master Card__, Visa Main Cards, _master_, main\n",
    "2\tmaster\tmain\n",
  )
}

test "a protected phrase is safe with either apostrophe, but a term needs its own" with scenarios {
  expect_page(
    "master\tmain\nuser's guide\thandbook\n",
    "master's degree\nKing’s Master\n",
    "A master’s degree, King's Master, the master’s key, a user’s guide.\n",
    "A master’s degree, King's Master, the main’s key, a user’s guide.\n",
    "1\tmaster\tmain\n0\tuser's guide\thandbook\n",
  )
}

test "a protected phrase is safe when it's wrapped in a quotation" with scenarios {
  expect_page(
    "master\tmain\n",
    "Visa Master Card\n",
    "> Visa Master\n> Card\n\n> > Visa\r\n> > Master Card\n\nVisa > Master Card\n",
    "> Visa Master\n> Card\n\n> > Visa\r\n> > Master Card\n\nVisa > Main Card\n",
    "1\tmaster\tmain\n",
  )
}

test "a protected phrase is safe before a variation selector" with scenarios {
  safe = "Acme Widget®\u{fe0f}, Acme Widget®, Zed™\u{fe0f} Widget, マスター辻\u{e0100}"
  expect_page(
    "widget\tgadget\nマスター\tメイン\n",
    "Acme Widget®\nZed™ Widget\nマスター辻\n",
    "{safe}, one widget.\n",
    "{safe}, one gadget.\n",
    "1\twidget\tgadget\n0\tマスター\tメイン\n",
  )
}

test "an invisible character only counts inside a protected phrase's word" with scenarios {
  safe = "Widget Pro\u{200d} and \u{200c}My Widget and Widget \u{200b}Pro"
  expect_page(
    "widget\tgadget\n",
    "Widget Pro\nMy Widget\n",
    "{safe}, but Widget Pro\u{ad}cess.\n",
    "{safe}, but Gadget Pro\u{ad}cess.\n",
    "1\twidget\tgadget\n",
  )
}

test "a phrase is protected though its line has invisible characters" with scenarios {
  expect_page(
    "widget\tgadget\n",
    "Widget Pro\u{200b}\n\u{200b}\nAcme®\u{fe0f} Widget\n",
    "Widget Pro, Acme® Widget, Widget Pros.\n",
    "Widget Pro, Acme® Widget, Gadget Pros.\n",
    "1\twidget\tgadget\n",
  )
}

test "a protected phrase can end inside a contraction or a number, and have a mark of its own"
    with scenarios {
  expect_page(
    "version\trelease\nfile\tdocument\nyou\twe\n",
    "version 2\nFile > Save\nyou can\n",
    "In version 2.5 you can't use File\n> Save on a file of version 3.\n",
    "In version 2.5 you can't use File\n> Save on a document of release 3.\n",
    "1\tversion\trelease\n1\tfile\tdocument\n0\tyou\twe\n",
  )
}
