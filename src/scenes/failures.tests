// A file that fails isn't saved or counted, and doesn't stop the others.
import file_details
import sim
import system
import unix { FileControl }
import server/scenarios { CommandResult, main_host, read_file, run_command, write_file }
import ../main { counts, with_small_pieces, with_tool }
import ./helpers { before_each_file_operation, new_files }

test "a file that fails isn't counted, and doesn't stop the others" with scenarios {
  with_tool(() => {
    write_file("latin1", concat(["cat caf", [0xe9]]))
    expect run_command("gone latin1 part/b.md -g pairs -o new") == CommandResult {
      exit_code: 1,
      stdout: counts(2, 0, 0),
      stderr: "reterm: gone: no such file or folder\nreterm: latin1: it isn't UTF-8 text\n",
    }

    expect read_file("new/latin1") is none
  })
}

test "a file that fails leaves nothing behind, even in a folder that's new" with scenarios {
  with_tool(() => {
    write_file("part/deep/latin1", concat(["cat caf", [0xe9]]))
    write_file("part/other/c.md", "dog")
    result = run_command("part/b.md part/deep/latin1 part/other/c.md lost/gone -g pairs -o new")
    expect (result.exit_code, result.stdout) == (1, counts(2, 1, 0))
    expect new_files() == ["new/part/b.md", "new/part/other/c.md"]
  })
}

test "a file that fails gets no name from another spelling of its folder" with scenarios {
  with_small_pieces(() => {
    main_host().edit_disk(disk => { disk.ignores_case = true })
    write_file("part/c.md", concat(["cat cat cat cat cat cat cat cat caf", [0xe9]]))
    expect run_command("Part/c.md part/b.md -g pairs -o new") == CommandResult {
      exit_code: 1,
      stdout: counts(2, 0, 0),
      stderr: "reterm: Part/c.md: it isn't UTF-8 text\n",
    }

    expect new_files() == ["new/part/b.md"]
  })
}

test "a file that moved under another spelling of its folder is counted" with scenarios {
  with_tool(() => {
    main_host().edit_disk(disk => { disk.ignores_case = true })
    write_file("part/c.md", "cat")
    expect run_command("Part/c.md part/b.md -g pairs -o new")
      == CommandResult { stdout: counts(3, 0, 0) }
  })
}

test "a file whose move fails doesn't move with the next one's folder" with scenarios {
  with_tool(() => {
    write_file("part/deep/c.md", "cat")
    write_file("part/deep/d.md", "dog")
    FileControl.rename_new_in.answer_next(:failed(:full))
    result = run_command("part/deep/c.md part/deep/d.md -g pairs -o new")
    expect (result.exit_code, result.stdout) == (1, counts(0, 1, 0))
    expect new_files() == ["new/part/deep/d.md"]
  })
}

// To a disk that ignores case, some of these are one folder, and so are the two ways to write é.
const spelled_folders: List<Text> = [
  "",
  "part/",
  "Part/",
  "part/deep/",
  "PART/deep/",
  "part/Deep/er/",
  "é/",
  "E\u{301}/",
]

fn any_folder(pick: u8) -> Str { spelled_folders[pick % spelled_folders.size] }

// Each page picks its folder, and whether it ends in a byte that isn't UTF-8.
test "the files that aren't reported are just those that are saved and counted" (
  pages: [(u8, u8); 5],
  ignores_case: Bool,
  old_folder: u8,
  move_fails_after: u8,
) with scenarios {
  set_time_limit(120s)
  with_small_pieces(() => {
    main_host().edit_disk(disk => { disk.ignores_case = ignores_case })
    write_file("new/{any_folder(old_folder)}old.txt", "old")
    names = List.filled_by(pages.size, i => "{any_folder(pages[i].0)}{i}.md")
    for i, name in names {
      last: u8 = if pages[i].1 % 5 == 1 { 0xe9 } else { '.' }
      write_file(name, concat(["cat ".repeat(5 + i), [last]]))
    }

    (result, _) = sim.pause_at_file_operation(
      1 + 2 * Int(move_fails_after),
      1m,
      () => run_command("{names.join(" ")} -g pairs -o new"),
      _ => FileControl.rename_new_in.answer_next(:failed(:full)),
    )

    var cats = 0, unexplained = 0
    for i, name in names {
      saved = new_files().filter(path => path.ends_with("/{i}.md")).filter_map(read_file)
      if result.stderr.contains("{name}: ") {
        expect saved == []
        unexplained += Int(not result.stderr.contains("{name}: it isn't UTF-8 text"))
      } else {
        expect saved == ["dog ".repeat(5 + i) + "."]
        cats += 5 + i
      }
    }

    expect unexplained == result.stderr.count("the disk is full") and unexplained <= 1
    expect result.stdout == counts(cats, 0, 0)
    expect result.exit_code == if result.stderr.is_empty() { 0 } else { 1 }
  })
}

test "an input that isn't a file takes no name from the others" with scenarios {
  with_tool(() => {
    result = run_command("part a.md/gone part/b.md a.md -g pairs -p keep -o new")
    expect (result.exit_code, result.stdout) == (1, counts(3, 1, 1))
    expect new_files() == ["new/a.md", "new/part/b.md"]
  })
}

test "a folder that can't be written to fails its own files, and no others" with scenarios {
  with_tool(() => {
    write_file("new/part/old.md", "old")
    (closed, failed, table) =
      each(("new", "a.md", counts(2, 0, 0)), ("new/part", "part/b.md", counts(1, 1, 1)))
    file_details.chmod(system.any_path(closed), 0o555)
    expect run_command("a.md part/b.md -g pairs -p keep -o new") == CommandResult {
      exit_code: 1,
      stdout: table,
      stderr: "reterm: new/{failed}: access is denied\n",
    }
  })
}

// Before each file operation in turn, another program takes a new file's name and edits its input.
test "if a file loses its name after it's counted, the counts are right or aren't printed"
    with scenarios {
  set_time_limit(120s)
  (edited, must_lose_counts) = each(("cat, cat", false), ("cat", true), ("cat dog", true))
  with_tool(() => {
    var were_counts_lost = false
    before_each_file_operation(
      "a.md b.md -g pairs -p keep",
      prepare: () => write_file("b.md", "Cat and cat"),
      interrupt: out => {
        if read_file("{out}/b.md") is not none { return false }
        write_file("{out}/b.md", "mine")
        write_file("b.md", edited)
        true
      },
      check: (out, result, was_free) => {
        expect read_file("{out}/a.md") == "Log On, dog.\nA hot dog for the CAT.\n"
        if was_free != true {
          expect result == CommandResult { stdout: counts(3, 1, 1) }
          return
        }

        expect read_file("{out}/b.md") == "mine"
        taken = "reterm: {out}/b.md: it already exists\n"
        lost = "reterm: the counts were lost: a file that failed couldn't be counted again\n"
        if result.stdout.is_empty() {
          expect result == CommandResult { exit_code: 1, stderr: taken + lost }
          were_counts_lost = true
        } else {
          expect result == CommandResult { exit_code: 1, stdout: counts(1, 1, 1), stderr: taken }
        }
      },
    )

    expect were_counts_lost == must_lose_counts
  })
}
