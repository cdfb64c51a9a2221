// These tests run the real main on a simulated machine.
import file_details
import sim
import system { Fs }
import tasks
import ./scenes/helpers { before_each_file_operation, new_files }
import server/scenarios {
  CommandResult, check_all_or_nothing, check_concurrent, main_host, power_loss, read_file,
  run_command, set_disk_fault, wait, write_file,
}

pub fn with_tool(scene: fn()) { with_main(main, scene) }

// Here even the smallest file has several pieces, for three cores to share, and is synced early.
pub const small = Sizes { piece: 5, sync: 10 }

pub fn with_small_pieces(scene: fn()) { with_sizes(small, scene) }

pub fn with_sizes(sizes: Sizes, scene: fn()) { with_main(() => run_with(sizes), scene) }

// Like `with_small_pieces`, but a command of one word is an editor that writes it over a.md.
pub fn with_editor(scene: fn()) { with_main(tool_or_editor, scene) }

fn tool_or_editor() -> u8 {
  [word] = Env.args() else return run_with(small)
  text = "{word} ".repeat(8)
  if Fs.write("a.md", text) is :done { 0 } else { 1 }
}

fn with_main(program: concurrent fn() -> u8, scene: fn()) {
  scenarios.run(
    program,
    autostart: false,
    settings: ["STET_CORES=3"],
    files: [
      ("pairs", "cat\tdog\ndog\tcat\nsign in\tlog on\nunused\tnever\n"),
      ("other-pairs", "cat\tlion\n"),
      ("keep", "hot dog\n"),
      ("a.md", "Sign In, cat.\nA hot dog for the DOG.\n"),
      ("part/b.md", "Cat and cat"),
    ],
    scene,
  )
}

// What the command prints for the glossary "pairs".
pub fn counts(cat: Int, dog: Int, sign_in: Int) -> Text {
  "{cat}\tcat\tdog\n{dog}\tdog\tcat\n{sign_in}\tsign in\tlog on\n0\tunused\tnever\n"
}

test "it writes new files, and a count for each pair" with scenarios {
  with_tool(() => {
    expect run_command("a.md part/b.md -g pairs -p keep -o new")
      == CommandResult { stdout: counts(3, 1, 1) }
    expect read_file("new/a.md") == "Log On, dog.\nA hot dog for the CAT.\n"
    expect read_file("new/part/b.md") == "Dog and dog"
    expect read_file("part/b.md") == "Cat and cat"
  })
}

test "files whose sync fails aren't counted" with scenarios {
  with_tool(() => {
    write_file("empty", "")
    write_file("new/old.md", "")
    set_disk_fault(:error_after(each(1, 2, 3)))
    result = run_command("a.md part/b.md empty -g pairs -o new")
    expect (result.exit_code, result.stdout) == (1, counts(0, 0, 0))
  })
}

// A stage of more than 32 files is synced with the whole disk, and so with the other stages.
test "if one stage's sync fails, a stage that it covered isn't saved" with scenarios {
  set_time_limit(120s)
  with_tool(() => {
    pages = List.filled_by(40, i => "{i}.md")
    for page in pages { write_file(page, "cat") }
    write_file("new/part/old.md", "old")
    (result, _) = sim.pause_at_file_operation(
      100,
      1m,
      () => run_command("{pages.join(" ")} part/b.md -g pairs -o new"),
      _ => main_host().edit_disk(disk => { disk.failing_syncs = 1 }),
    )

    power_loss()
    expect read_file("new/part/b.md") is none
    expect (result.exit_code, result.stdout) == (1, counts(0, 0, 0))
    expect result.stderr.ends_with("reterm: new/part/b.md: the system reported an error\n")
  })
}

// One input is held up for a second, so the other's bytes are synced while the run goes on.
fn run_with_early_sync() -> CommandResult {
  write_file("new/part/old.md", "old")
  write_file("long.md", "cat ".repeat(30))
  set_disk_fault(:stalled("part/b.md"))
  (result, _) = tasks.all(
    () => run_command("long.md part/b.md -g pairs -o new"),
    () => {
      wait(1s)
      expect FileControl.sync_filesystem called
      set_disk_fault(:ok)
    },
  )

  result
}

// A disk may report a lost write to just one sync, so the last ones, which succeed, don't save it.
test "if an early sync fails, so do all the files that it could have covered" with scenarios {
  with_small_pieces(() => {
    FileControl.sync_filesystem.answer_next(:failed(:full))
    expect run_with_early_sync() == CommandResult {
      exit_code: 1,
      stdout: counts(0, 0, 0),
      stderr: "reterm: new/long.md: the disk is full\nreterm: new/part/b.md: the disk is full\n",
    }

    expect new_files() == ["new/part/old.md"]
  })
}

test "an early sync that works, or can't be made, leaves the files to the last one" with scenarios {
  with_small_pieces(() => {
    if each(false, true) {
      FileControl.sync_filesystem.answer_next(:failed(each(:invalid, :busy)))
    }

    expect run_with_early_sync() == CommandResult { stdout: counts(32, 0, 0) }
    power_loss()
    expect read_file("new/long.md") == "dog ".repeat(30)
    expect read_file("new/part/b.md") == "Dog and dog"
  })
}

fn mode_of(path: Path) -> Int? { file_details.metadata(path, false)?.mode }

test "a new file is no more open than its input" with scenarios {
  (input_mode, new_mode) = each((0o600, 0o600), (0o640, 0o640), (0o444, 0o644), (0o755, 0o644))
  with_tool(() => {
    file_details.chmod("a.md", input_mode)
    expect run_command("a.md -g pairs -o new").exit_code == 0
    expect mode_of("new/a.md") == new_mode
  })
}

test "a file that's already there keeps its permissions" with scenarios {
  with_tool(() => {
    write_file("new/part/b.md", "Dog and dog")
    file_details.chmod("part/b.md", 0o600)
    expect run_command("part/b.md -g pairs -o new") == CommandResult { stdout: counts(2, 0, 0) }
    expect mode_of("new/part/b.md") == 0o644
  })
}

// The input's group and the new file's are 0 or 1. A person in `groups` owns neither file.
fn rights_to(path: Path, groups: [Int]) -> Int {
  found = file_details.metadata(path, false) else panic("the file is there")
  (if groups.has(found.group) { found.mode >> 3 } else { found.mode }) & 7
}

test "nobody gets a permission that the input denies them, or loses one for no reason" (
  bits: u8,
  umask: u8,
  is_other_group: Bool,
  is_empty: Bool,
) with scenarios {
  set_time_limit(120s)
  with_small_pieces(() => {
    if is_empty { write_file("part/b.md", "") }
    file_details.chown("part/b.md", none, Int(is_other_group))
    file_details.chmod("part/b.md", 0o400 | bits)
    main_host().edit_disk(disk => { disk.default_umask = umask & 0o077 })
    expect run_command("part/b.md -g pairs -o new").exit_code == 0

    everyone: List<List<Int>> = [[], [0], [1], [0, 1]]
    for groups in everyone {
      expect (rights_to("new/part/b.md", groups) & ~rights_to("part/b.md", groups)) == 0
    }

    usual = 0o666 & ~(Int(umask) & 0o077)
    if not is_other_group or bits % 8 == bits / 8 % 8 {
      expect mode_of("new/part/b.md") == usual & (0o700 | Int(bits))
    }

    expect mode_of("new/part") == 0o777 & ~(Int(umask) & 0o077)
  })
}

// Returns true if someone but its owner could open this file, whose path starts with "new".
fn is_exposed(path: Str) -> Bool {
  mode = mode_of(system.any_path(path)) else panic("the file is there")
  (mode & 0o044) != 0
    and path.bytes.find_all_bytes("/").all(
      end => ((mode_of(system.any_path(path[..end])) else panic("its folder is there")) & 0o011)
        != 0
    )
}

// A file that's opened while it's still empty can be read later, so none may be open to others.
test "a private page's new file is never open to others, even if the page is made private mid-run"
    with scenarios {
  set_time_limit(120s)
  change = each("none", "edited", "replaced")
  with_small_pieces(() => {
    var was_staged = false
    before_each_file_operation(
      "b.md -g pairs",
      prepare: () => {
        write_file("b.md", if change == "none" { "a secret cat" } else { "a public cat, for now" })
        file_details.chmod("b.md", if change == "none" { 0o600 } else { 0o644 })
      },
      interrupt: out => {
        paths = main_host().edit_disk(disk => disk.files.keys())
        unfinished = paths.filter(path => path.starts_with("{out}/."))
        expect not unfinished.any(is_exposed)
        if change == "replaced" {
          io.save_private("next.md", "a secret cat")
          io.rename("next.md", "b.md")
        } else if change == "edited" {
          file_details.chmod("b.md", 0o600)
          write_file("b.md", "a secret cat")
        }

        not unfinished.is_empty()
      },
      check: (out, result, has_stage) => {
        expect result == CommandResult { stdout: counts(1, 0, 0) }
        if read_file("{out}/b.md") != "a public dog, for now" {
          expect read_file("{out}/b.md") == "a secret dog"
          expect mode_of(system.any_path("{out}/b.md")) == 0o600
        }

        if has_stage == true { was_staged = true }
      },
    )

    expect was_staged
  })
}

test "a disk whose modes can't be changed takes only the pages that all may read" with scenarios {
  with_tool(() => {
    file_details.chmod("a.md", 0o600)
    main_host().edit_disk(disk => { disk.fixed_mode = 0o777 })
    expect run_command("a.md part/b.md -g pairs -o new") == CommandResult {
      exit_code: 1,
      stdout: counts(2, 0, 0),
      stderr: "reterm: new/a.md: access is denied\n",
    }

    expect new_files() == ["new/part/b.md"]
  })
}

test "a file whose permissions can't be narrowed isn't saved" with scenarios {
  with_tool(() => {
    file_details.chmod("a.md", 0o600)
    FileControl.chmod_in.answer_next(:failed(each(:denied, :other)))
    result = run_command("a.md -g pairs -o new")
    expect (result.exit_code, result.stdout, new_files()) == (1, counts(0, 0, 0), [])
  })
}

test "whatever fails, a private page's new file is whole or missing" with scenarios {
  with_tool(() => {
    file_details.chmod("part/b.md", 0o600)
    check_all_or_nothing("part/b.md -g pairs -o new")
  })
}
