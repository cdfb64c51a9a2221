// With --markdown, terms are replaced in prose, and markup is left alone.
import server/scenarios { CommandResult, read_file, run_command, write_file }
import ../main { with_tool }
import ./helpers { expect_page }

test "in Markdown, a term is found inside emphasis" with scenarios {
  expect_page(
    "widget\tgadget\n",
    "Acme Widget\n",
    "_Widget_, __the widget__, widget_id, my__widget, _Acme Widget_, `_widget_`\n",
    "_Gadget_, __the gadget__, widget_id, my__widget, _Acme Widget_, `_widget_`\n",
    "2\twidget\tgadget\n",
    each(" -m", " --markdown"),
  )
}

test "code and links are left alone with the option, and only with it" with scenarios {
  page = "Master: run `git push master`, see [master](master.md)."
  if each(true, false) {
    new_page = "Main: run `git push master`, see [main](master.md).\n"
    expect_page("master\tmain\n", "", "{page}\n", new_page, "2\tmaster\tmain\n", " --markdown")
  } else {
    expect_page(
      "master\tmain\n",
      "",
      "{page} _master_\n```\nmaster\n```\n",
      "Main: run `git push main`, see [main](main.md). _master_\n```\nmain\n```\n",
      "5\tmaster\tmain\n",
    )
  }
}

const prose_pairs = "prose\ttext\ncode\tsource\n"

fn prose_counts(count: Int) -> Text { "{count}\tprose\ttext\n0\tcode\tsource\n" }

// These pages say "prose" in their prose, and "code" in their markup.
const page_of_blocks = "\u{feff}````md code\n```\ncode\n~~~~\n````` \nprose\n\n"
  + "1. ```sh\r\n   code\r\n\r\n   ```\r\n   prose\r\n\n"
  + "> ~~~\n> code\n> > ~~~\n> code\n> ~~~\n> prose\n\n"
  + "```code``` prose\n\n~~~\n~~~ code\ncode\n"

const page_of_code = "``code ` code`` prose `code\ncode` prose\n\nA lone ` prose\n\n"
  + "prose `code\\` prose \\`prose\n\n\\\\`code` and ` prose\n```\ncode\n```\n"
  + "`<!--` prose <!-- code\n\n```\ncode --> prose <!-- code\n\ncode\n"

const page_of_links = "![prose](img/(code)/code.png \"code\") prose [prose][prose] "
  + "[x\\](prose) [x](prose\n\n[prose]: docs/code.md \"prose\"\n[^1]: prose\nSee [x]: prose\n\n"
  + "<img alt=\"code\"\n  src=\"code.png\"> <b>prose</b> <mailto:code@example.com> "
  + "1 < prose > 0\n\nhttps://example.com/code?code<br>prose <prose\n\nprose>\n"

test "all of a page's prose is rewritten, and none of its markup" with scenarios {
  (page, count) = each((page_of_blocks, 4), (page_of_code, 9), (page_of_links, 15))
  expect_page(prose_pairs, "", page, page.replace("prose", "text"), prose_counts(count), " -m")
}

test "a block's code stays after a list mark and a tab, or a fence that's shown in it"
    with scenarios {
  page = each(
    "1.\t```\n\tgit push master\n\t```\n\nThe master branch.\n\n```\ngit pull master\n```\n",
    "```\n1. Run:\n    ```\n    git push master\n\t```\ngit pull master\n   ```\nThe master branch.\n",
  )
  new_page = page.replace("The master", "The main")
  expect_page("master\tmain\n", "", page, new_page, "1\tmaster\tmain\n", " --markdown")
}

test "a block that's left open ends with its file" with scenarios {
  with_tool(() => {
    write_file("pairs", prose_pairs)
    write_file("a.md", page_of_blocks)
    write_file("b.md", "prose\n")
    expect run_command("a.md b.md -m -g pairs -o new") == CommandResult { stdout: prose_counts(5) }
    expect read_file("new/b.md") == "text\n"
  })
}

test "markup stops a term that overlaps it, but not a shorter one or a protected phrase"
    with scenarios {
  expect_page(
    "master\tmain\nmaster `branch`\ttrunk\nmaster branch\t`main`\nmain\tmaster\n",
    "`git` master\n",
    "The master `branch`, the master branch, the `git` master, and master "
      + "https://example.com/master.\n",
    "The main `branch`, the `main`, the `git` master, and main https://example.com/master.\n",
    "2\tmaster\tmain\n0\tmaster `branch`\ttrunk\n1\tmaster branch\t`main`\n0\tmain\tmaster\n",
    " -m",
  )
}

test "in Markdown, an entity stays whole, unless a term has all of it" with scenarios {
  expect_page(
    "copy\tduplicate\n&\tand\nTerms &amp; Conditions\tLegal Terms\nQ&A\tFAQ\n",
    "",
    "&copy; 2027. Copy & paste, cut &amp; paste. Terms &amp; Conditions. See the Q&A; then go.\n",
    "&copy; 2027. Duplicate and paste, cut &amp; paste. Legal Terms. See the FAQ; then go.\n",
    "1\tcopy\tduplicate\n1\t&\tand\n1\tTerms &amp; Conditions\tLegal Terms\n1\tQ&A\tFAQ\n",
    " --markdown",
  )
}
