// A run removes its own hidden folders and a killed run's, and nothing else.
import io
import unix { FileControl }
import server/scenarios { CommandResult, main_host, run_command, write_file }
import ../main { counts, with_tool }
import ./helpers { new_files }

test "a stage that can't be locked isn't left behind" with scenarios {
  with_tool(() => {
    FileControl.flock.answer_next(:failed(:too_many))
    expect run_command("a.md -g pairs -o new").exit_code == 1
    expect io.list_names("new") == []
  })
}

test "what a killed run left is removed, and nothing else" with scenarios {
  with_tool(() => {
    write_file("new/.reterm-unfinished-0123456789abcdef/part/b.md", "Dog a")
    write_file("new/.reterm-unfinished-notes/b.md", "mine")
    expect run_command("part/b.md -g pairs -o new").exit_code == 0
    expect new_files() == ["new/.reterm-unfinished-notes/b.md", "new/part/b.md"]
  })
}

// There, nothing tells a killed run's stage from that of a run that's still going.
test "on a disk with no locks, files are saved, and no other run's stage is removed"
    with scenarios {
  with_tool(() => {
    other = "new/.reterm-unfinished-0123456789abcdef/a.md"
    write_file(other, "Log")
    main_host().edit_disk(disk => { disk.has_flock = false })
    expect run_command("part/b.md -g pairs -o new") == CommandResult { stdout: counts(2, 0, 0) }
    expect new_files() == [other, "new/part/b.md"]
  })
}

test "a folder of mine that's only named like a stage is left alone" with scenarios {
  with_tool(() => {
    digits = each("0123456789abcde", "0123456789abcdef0", "0123456789ABCDEF", "0123456789abcdeg")
    write_file("new/.reterm-unfinished-{digits}/b.md", "mine")
    write_file("new/.reterm-unfinished-0123456789abcdef", "a file")
    write_file("new/my.reterm-unfinished-0123456789abcdef/b.md", "mine")
    before = new_files()
    expect run_command("part/b.md -g pairs -o new").exit_code == 0
    expect new_files() == before + ["new/part/b.md"]
  })
}
