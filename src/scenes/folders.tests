// Files are saved into folders that are already there, as cheaply as into fresh ones.
import system { Disk }
import unix { FileControl }
import server/scenarios { CommandResult, main_host, power_loss, read_file, run_command, write_file }
import ../main { counts, with_tool }
import ./helpers { new_files }

test "files are added to any number of folders that are already there" with scenarios {
  with_tool(() => {
    folders = List.filled_by(70, i => "part{i}")
    for folder in folders {
      write_file("{folder}/a.md", "cat")
      write_file("{folder}/b.md", "dog")
    }

    first = folders.map(folder => "{folder}/a.md").join(" ")
    second = folders.map(folder => "{folder}/b.md").join(" ")
    expect run_command("{first} -g pairs -o new") == CommandResult { stdout: counts(70, 0, 0) }
    expect run_command("{second} {first} -g pairs -o new")
      == CommandResult { stdout: counts(70, 70, 0) }
    expect new_files().size == 140
    expect folders.all(folder => read_file("new/{folder}/b.md") == "cat")
  })
}

test "pages are saved beside the files that their folders already have" with scenarios {
  with_tool(() => {
    write_file("terms.tsv", "master\tmain\n")
    for i, page in ["master\n", "Master, master\n", "MASTER\n"] {
      write_file("doc/{i + 1}/a.md", page)
    }

    for i in 1..=2 { write_file("new/doc/{i}/pic.svg", "<svg/>\n") }
    write_file("new/doc/3/a.md", "MAIN\n")
    expect run_command("doc/1/a.md doc/2/a.md doc/3/a.md -g terms.tsv -o new")
      == CommandResult { stdout: "4\tmaster\tmain\n" }
    expect new_files().filter_map(read_file)
      == ["main\n", "<svg/>\n", "Main, main\n", "<svg/>\n", "MAIN\n"]
  })
}

fn sync_count() -> Int {
  Disk.sync.calls.size + Disk.sync_yielding.calls.size + FileControl.sync_filesystem.calls.size
}

// Of each four pages, the output has none of one's folders, some, all, and the new file too.
test "whatever the output already has, a run syncs and locks no more than for a fresh one" (
  picks: [u8; 16],
) with scenarios {
  set_time_limit(120s)
  with_tool(() => {
    names = List.filled_by(4 * picks.size, i => "{i}/part/a.md")
    for i, name in names {
      write_file(name, "cat")
      write_file("new/{["old", "{i}/old", "{i}/part/old", name][(i + picks[i / 4]) % 4]}", "dog")
    }

    var costs = List<(Int, Int)>()
    for out in ["fresh", "new"] {
      (syncs, locks) = (sync_count(), FileControl.flock.calls.size)
      expect run_command("{names.join(" ")} -g pairs -o {out}")
        == CommandResult { stdout: counts(names.size, 0, 0) }
      costs.push((sync_count() - syncs, FileControl.flock.calls.size - locks))
    }

    expect costs[1].0 <= costs[0].0 and costs[1].1 <= costs[0].1
    power_loss()
    expect names.all(name => read_file("new/{name}") == "dog")
  })
}

test "a folder on another disk gets its files, and they last" with scenarios {
  with_tool(() => {
    write_file("new/part/old.md", "old")
    main_host().edit_disk(disk => disk.mount("new/part"))
    expect run_command("a.md part/b.md -g pairs -p keep -o new")
      == CommandResult { stdout: counts(3, 1, 1) }
    expect FileControl.rename_new_in.calls.size == 2
    power_loss()
    expect new_files() == ["new/a.md", "new/part/b.md", "new/part/old.md"]
    expect read_file("new/part/b.md") == "Dog and dog"
  })
}

test "a file whose move between two folders is refused is written again, and counted once"
    with scenarios {
  with_tool(() => {
    write_file("new/part/old.md", "old")
    FileControl.rename_new_in.answer_next(:failed(:cross_device))
    expect run_command("a.md part/b.md -g pairs -p keep -o new")
      == CommandResult { stdout: counts(3, 1, 1) }
    expect new_files() == ["new/a.md", "new/part/b.md", "new/part/old.md"]
  })
}
