// If a sync fails, so do all the files that it could have covered.
import sim
import tasks
import unix { FileControl }
import server/scenarios {
  CommandResult, main_host, power_loss, read_file, run_command, set_disk_fault, wait, write_file,
}
import ../main { counts, with_small_pieces, with_tool }
import ./helpers { new_files }

test "files whose sync fails aren't counted" with scenarios {
  with_tool(() => {
    write_file("empty", "")
    write_file("new/old.md", "")
    set_disk_fault(:error_after(each(1, 2, 3)))
    result = run_command("a.md part/b.md empty -g pairs -o new")
    expect (result.exit_code, result.stdout) == (1, counts(0, 0, 0))
  })
}

// A stage of more than 32 files is synced with the whole disk, and so with the other stages.
test "if one stage's sync fails, a stage that it covered isn't saved" with scenarios {
  set_time_limit(120s)
  with_tool(() => {
    pages = List.filled_by(40, i => "{i}.md")
    for page in pages { write_file(page, "cat") }
    write_file("new/part/old.md", "old")
    (result, _) = sim.pause_at_file_operation(
      100,
      1m,
      () => run_command("{pages.join(" ")} part/b.md -g pairs -o new"),
      _ => main_host().edit_disk(disk => { disk.failing_syncs = 1 }),
    )

    power_loss()
    expect read_file("new/part/b.md") is none
    expect (result.exit_code, result.stdout) == (1, counts(0, 0, 0))
    expect result.stderr.ends_with("reterm: new/part/b.md: the system reported an error\n")
  })
}

// One input is held up for a second, so the other's bytes are synced while the run goes on.
fn run_with_early_sync() -> CommandResult {
  write_file("new/part/old.md", "old")
  write_file("long.md", "cat ".repeat(30))
  set_disk_fault(:stalled("part/b.md"))
  (result, _) = tasks.all(
    () => run_command("long.md part/b.md -g pairs -o new"),
    () => {
      wait(1s)
      expect FileControl.sync_filesystem called
      set_disk_fault(:ok)
    },
  )

  result
}

// A disk may report a lost write to just one sync, so the last ones, which succeed, don't save it.
test "if an early sync fails, so do all the files that it could have covered" with scenarios {
  with_small_pieces(() => {
    FileControl.sync_filesystem.answer_next(:failed(:full))
    expect run_with_early_sync() == CommandResult {
      exit_code: 1,
      stdout: counts(0, 0, 0),
      stderr: "reterm: new/long.md: the disk is full\nreterm: new/part/b.md: the disk is full\n",
    }

    expect new_files() == ["new/part/old.md"]
  })
}

test "an early sync that works, or can't be made, leaves the files to the last one" with scenarios {
  with_small_pieces(() => {
    if each(false, true) {
      FileControl.sync_filesystem.answer_next(:failed(each(:invalid, :busy)))
    }

    expect run_with_early_sync() == CommandResult { stdout: counts(32, 0, 0) }
    power_loss()
    expect read_file("new/long.md") == "dog ".repeat(30)
    expect read_file("new/part/b.md") == "Dog and dog"
  })
}
