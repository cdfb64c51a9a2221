// A file that the cores share in pieces comes out as it would whole, and isn't held in memory.
import system { Disk, Fs }
import unix { FileControl }
import server/scenarios {
  CommandResult, check_all_or_nothing, check_concurrent, main_host, read_file, run_command,
  write_file,
}
import ../glossary { Glossary }
import ../main { counts, with_editor, with_sizes, with_small_pieces }
import ../reference/reference
import ../samples { Format }
import ../workers { Sizes }
import ./helpers { before_each_file_operation }

const parts: List<Text> = ["cat", "Dog", "hot", "sign", "in", "я語", " ", " ", " ", "\n", "-------"]

test "files in pieces give the reference's output, in any order of the cores" (picks: [List<u8>; 3])
    with scenarios {
  set_time_limit(120s)
  with_small_pieces(() => {
    terms = Glossary {
      pairs: glossary.parse_pairs(read_file("pairs") else panic("it's there")),
      protected: ["hot dog"],
    }

    texts = picks.map(list => list.first_items(60).map(pick => parts[pick % parts.size]).join(""))
    for i, text in texts { write_file("{i}.md", text) }
    total = reference.rewrite(terms, texts.join(",")).counts

    // The second run compares its pieces with the first's files.
    simulate(
      only: [],
      () => for _ in 0..2 {
        expect run_command("0.md 1.md 2.md -g pairs -p keep -o new")
          == CommandResult { stdout: counts(total[0], total[1], total[2]) }
      },
    )

    for i, text in texts {
      expect read_file("new/{i}.md") == reference.rewrite(terms, text).bytes.utf8_lossy()
    }
  })
}

test "a file in pieces gives the plain search's output, whatever the glossary" (seed: u64)
    with scenarios {
  set_time_limit(120s)
  expect_saved_and_counted(samples.any_sample(seed, 6, 700))
}

test "Markdown in pieces gives the plain search's output, in any order of the cores" (seed: u64)
    with scenarios {
  set_time_limit(120s)
  expect_saved_and_counted(samples.any_sample(seed, 6, 400, :markdown))
}

test "articles in pieces give the plain search's output" (seed: u64, format: Format)
    with scenarios {
  set_time_limit(120s)
  expect_saved_and_counted(samples.any_sample(seed, 6, 300, format, :with_articles))
}

// Runs the command on the sample, in small pieces.
fn expect_saved_and_counted(sample: samples.Sample) {
  with_small_pieces(() => {
    var rows = "", table = ""
    for number, pair in sample.glossary.pairs {
      third = if pair.article is some(article) { "\t{article.name}" } else { "" }
      rows.add("{pair.old_term}\t{pair.new_term}{third}\n")
      table.add("{sample.expected.counts[number]}\t{pair.old_term}\t{pair.new_term}\n")
    }

    write_file("pairs", rows)
    write_file("keep", sample.glossary.protected.map(phrase => "{phrase}\n").join(""))
    write_file("a.md", sample.text)
    if sample.glossary.is_markdown {
      simulate(only: [], () => {
        expect run_command("a.md -m -g pairs -p keep -o new") == CommandResult { stdout: table }
      })
    } else {
      expect run_command("a.md -g pairs -p keep -o new") == CommandResult { stdout: table }
    }

    expect read_file("new/a.md") == sample.expected.text
  })
}

test "a piece runs on to a cut that's far away" with scenarios {
  set_time_limit(120s)
  with_sizes(Sizes { piece: 100 }, () => {
    run = "cat,".repeat(each(100, 146, 147, 148, 149, 150, 151, 152, 153, 600))
    write_file("a.md", "{run}hot dog {run} sign in and then a dog")
    expect run_command("a.md -g pairs -p keep -o new").stdout == counts(run.size / 2, 1, 1)
    swapped = run.replace("cat", "dog")
    expect read_file("new/a.md") == "{swapped}hot dog {swapped} log on and then a cat"
  })
}

test "a bad byte in any piece fails the whole file" with scenarios {
  with_small_pieces(() => {
    var bytes = copy "cat cat cat cat cat cat cat cat".bytes
    bytes[each(0, 3, 4, 16, 30)] = 0xc3
    write_file("bad", bytes)
    if each(false, true) { write_file("new/bad", "other") }
    expect run_command("bad part/b.md -g pairs -o new") == CommandResult {
      exit_code: 1,
      stdout: counts(2, 0, 0),
      stderr: "reterm: bad: it isn't UTF-8 text\n",
    }

    expect read_file("new/bad") is none | some("other")
  })
}

test "whatever fails, a file in pieces is whole or missing" with scenarios {
  set_time_limit(120s)
  with_small_pieces(() => check_all_or_nothing("a.md -g pairs -o new"))
}

test "a file that changes as it's read is rewritten as one version or the other" with scenarios {
  with_editor(() => check_concurrent("a.md -g pairs -o new", each("dog", "catalog")))
}

fn largest_read() -> Int {
  results = Disk.read_at.calls.map(call => if call.result is some(:ok(size)) { size } else { 0 })
    + Disk.read_at_yielding.calls.map(call => if call.result is some(:ok(size)) { size } else { 0 })
    + Fs.read.calls.map(call => if call.result is some(:ok(bytes)) { bytes.size } else { 0 })
  results.max() else 0
}

test "an input isn't read whole just to say that its name is a folder's" with scenarios {
  with_sizes(Sizes { piece: 400 }, () => {
    write_file("long.md", "cat ".repeat(500))
    write_file("new/long.md/old.md", "old")
    expect run_command("long.md -g pairs -o new").stderr == "reterm: new/long.md: it's a folder\n"
    expect largest_read() < 1000
  })
}

// The fault comes before each file operation in turn, so it also comes after the file is counted.
// The library reads a staged file 64 KB at a time, to compare it with one that took its name.
test "whatever befalls its new file, an input is only read in pieces" with scenarios {
  set_time_limit(120s)
  fault = each("full", "sync", "taken")
  with_sizes(Sizes { piece: 60_000 }, () => {
    write_file("long.md", "cat {"x".repeat(395)} ".repeat(500))
    before_each_file_operation(
      "long.md -g pairs",
      prepare: () => {
        main_host().edit_disk(disk => { (disk.free_bytes, disk.failing_syncs) = (1 << 30, 0) })
      },
      interrupt: out => match fault {
        "full" => main_host().edit_disk(disk => { disk.free_bytes = 0 })
        "sync" => main_host().edit_disk(disk => { disk.failing_syncs = 1 })
        else => if read_file("{out}/long.md") is none { write_file("{out}/long.md", "mine") }
      },
      check: (_, result, _) => {
        expect largest_read() <= 64 * 1024
        expect result.stdout == [counts(500, 0, 0), counts(0, 0, 0), ""][result.exit_code]
      },
    )
  })
}

// The comment is open across most of this page's cuts.
const commented_page = "cat <!--\n\ncat\n\ncat\n\ncat\n\ncat\n\n--> cat\n\n`cat` and the last cat"

test "a bad byte in any piece of Markdown fails that file, and holds up no core" with scenarios {
  with_small_pieces(() => {
    var bytes = copy commented_page.bytes
    bytes[each(0, 11, 16, 21, 36, bytes.size - 1)] = 0xc3
    write_file("bad", bytes)
    write_file("good", commented_page)
    simulate(only: [], () => {
      expect run_command("bad good -m -g pairs -o new") == CommandResult {
        exit_code: 1,
        stdout: counts(3, 0, 0),
        stderr: "reterm: bad: it isn't UTF-8 text\n",
      }
    })
  })
}

test "Markdown that fails after it's counted has just its prose taken off" with scenarios {
  with_small_pieces(() => {
    write_file("a.md", commented_page)
    FileControl.rename_new_in.answer_next(:failed(:full))
    expect run_command("a.md part/b.md -m -g pairs -o new") == CommandResult {
      exit_code: 1,
      stdout: counts(2, 0, 0),
      stderr: "reterm: new/a.md: the disk is full\n",
    }
  })
}

test "whatever fails, Markdown in pieces is whole or missing" with scenarios {
  set_time_limit(120s)
  with_small_pieces(() => {
    write_file("a.md", commented_page)
    check_all_or_nothing("a.md -m -g pairs -o new")
  })
}
