// A new file is never more open than its input.
import file_details
import io
import system
import unix { FileControl }
import server/scenarios {
  CommandResult, check_all_or_nothing, main_host, read_file, run_command, write_file,
}
import ../main { counts, with_small_pieces, with_tool }
import ./helpers { before_each_file_operation, new_files }

fn mode_of(path: Path) -> Int? { file_details.metadata(path, false)?.mode }

test "a new file is no more open than its input" with scenarios {
  (input_mode, new_mode) = each((0o600, 0o600), (0o640, 0o640), (0o444, 0o644), (0o755, 0o644))
  with_tool(() => {
    file_details.chmod("a.md", input_mode)
    expect run_command("a.md -g pairs -o new").exit_code == 0
    expect mode_of("new/a.md") == new_mode
  })
}

test "a file that's already there keeps its permissions" with scenarios {
  with_tool(() => {
    write_file("new/part/b.md", "Dog and dog")
    file_details.chmod("part/b.md", 0o600)
    expect run_command("part/b.md -g pairs -o new") == CommandResult { stdout: counts(2, 0, 0) }
    expect mode_of("new/part/b.md") == 0o644
  })
}

// The input's group and the new file's are 0 or 1. A person in `groups` owns neither file.
fn rights_to(path: Path, groups: [Int]) -> Int {
  found = file_details.metadata(path, false) else panic("the file is there")
  (if groups.has(found.group) { found.mode >> 3 } else { found.mode }) & 7
}

test "nobody gets a permission that the input denies them, or loses one for no reason" (
  bits: u8,
  umask: u8,
  is_other_group: Bool,
  is_empty: Bool,
) with scenarios {
  set_time_limit(120s)
  with_small_pieces(() => {
    if is_empty { write_file("part/b.md", "") }
    file_details.chown("part/b.md", none, Int(is_other_group))
    file_details.chmod("part/b.md", 0o400 | bits)
    main_host().edit_disk(disk => { disk.default_umask = umask & 0o077 })
    expect run_command("part/b.md -g pairs -o new").exit_code == 0

    everyone: List<List<Int>> = [[], [0], [1], [0, 1]]
    for groups in everyone {
      expect (rights_to("new/part/b.md", groups) & ~rights_to("part/b.md", groups)) == 0
    }

    usual = 0o666 & ~(Int(umask) & 0o077)
    if not is_other_group or bits % 8 == bits / 8 % 8 {
      expect mode_of("new/part/b.md") == usual & (0o700 | Int(bits))
    }

    expect mode_of("new/part") == 0o777 & ~(Int(umask) & 0o077)
  })
}

// Returns true if someone but its owner could open this file, whose path starts with "new".
fn is_exposed(path: Str) -> Bool {
  mode = mode_of(system.any_path(path)) else panic("the file is there")
  (mode & 0o044) != 0
    and path.bytes.find_all_bytes("/").all(
      end => ((mode_of(system.any_path(path[..end])) else panic("its folder is there")) & 0o011)
        != 0
    )
}

// A file that's opened while it's still empty can be read later, so none may be open to others.
test "a private page's new file is never open to others, even if the page is made private mid-run"
    with scenarios {
  set_time_limit(120s)
  change = each("none", "edited", "replaced")
  with_small_pieces(() => {
    var was_staged = false
    before_each_file_operation(
      "b.md -g pairs",
      prepare: () => {
        write_file("b.md", if change == "none" { "a secret cat" } else { "a public cat, for now" })
        file_details.chmod("b.md", if change == "none" { 0o600 } else { 0o644 })
      },
      interrupt: out => {
        paths = main_host().edit_disk(disk => disk.files.keys())
        unfinished = paths.filter(path => path.starts_with("{out}/."))
        expect not unfinished.any(is_exposed)
        if change == "replaced" {
          io.save_private("next.md", "a secret cat")
          io.rename("next.md", "b.md")
        } else if change == "edited" {
          file_details.chmod("b.md", 0o600)
          write_file("b.md", "a secret cat")
        }

        not unfinished.is_empty()
      },
      check: (out, result, has_stage) => {
        expect result == CommandResult { stdout: counts(1, 0, 0) }
        if read_file("{out}/b.md") != "a public dog, for now" {
          expect read_file("{out}/b.md") == "a secret dog"
          expect mode_of(system.any_path("{out}/b.md")) == 0o600
        }

        if has_stage == true { was_staged = true }
      },
    )

    expect was_staged
  })
}

test "a disk whose modes can't be changed takes only the pages that all may read" with scenarios {
  with_tool(() => {
    file_details.chmod("a.md", 0o600)
    main_host().edit_disk(disk => { disk.fixed_mode = 0o777 })
    expect run_command("a.md part/b.md -g pairs -o new") == CommandResult {
      exit_code: 1,
      stdout: counts(2, 0, 0),
      stderr: "reterm: new/a.md: access is denied\n",
    }

    expect new_files() == ["new/part/b.md"]
  })
}

test "a file whose permissions can't be narrowed isn't saved" with scenarios {
  with_tool(() => {
    file_details.chmod("a.md", 0o600)
    FileControl.chmod_in.answer_next(:failed(each(:denied, :other)))
    result = run_command("a.md -g pairs -o new")
    expect (result.exit_code, result.stdout, new_files()) == (1, counts(0, 0, 0), [])
  })
}

test "whatever fails, a private page's new file is whole or missing" with scenarios {
  with_tool(() => {
    file_details.chmod("part/b.md", 0o600)
    check_all_or_nothing("part/b.md -g pairs -o new")
  })
}
