// Runs the real main on a simulated machine. Most tests that do so are in scenes/, which has a file
// for each subject.
import system { Fs }
import server/scenarios { CommandResult, read_file, run_command }

pub fn with_tool(scene: fn()) { with_main(main, scene) }

// Here even the smallest file has several pieces, for three cores to share, and is synced early.
pub const small = Sizes { piece: 5, sync: 10 }

pub fn with_small_pieces(scene: fn()) { with_sizes(small, scene) }

pub fn with_sizes(sizes: Sizes, scene: fn()) { with_main(() => run_with(sizes), scene) }

// Like `with_small_pieces`, but a command of one word is an editor that writes it over a.md.
pub fn with_editor(scene: fn()) { with_main(tool_or_editor, scene) }

fn tool_or_editor() -> u8 {
  [word] = Env.args() else return run_with(small)
  text = "{word} ".repeat(8)
  if Fs.write("a.md", text) is :done { 0 } else { 1 }
}

fn with_main(program: concurrent fn() -> u8, scene: fn()) {
  scenarios.run(
    program,
    autostart: false,
    settings: ["STET_CORES=3"],
    files: [
      ("pairs", "cat\tdog\ndog\tcat\nsign in\tlog on\nunused\tnever\n"),
      ("other-pairs", "cat\tlion\n"),
      ("keep", "hot dog\n"),
      ("a.md", "Sign In, cat.\nA hot dog for the DOG.\n"),
      ("part/b.md", "Cat and cat"),
    ],
    scene,
  )
}

// What the command prints for the glossary "pairs".
pub fn counts(cat: Int, dog: Int, sign_in: Int) -> Text {
  "{cat}\tcat\tdog\n{dog}\tdog\tcat\n{sign_in}\tsign in\tlog on\n0\tunused\tnever\n"
}

test "it writes new files, and a count for each pair" with scenarios {
  with_tool(() => {
    expect run_command("a.md part/b.md -g pairs -p keep -o new")
      == CommandResult { stdout: counts(3, 1, 1) }
    expect read_file("new/a.md") == "Log On, dog.\nA hot dog for the CAT.\n"
    expect read_file("new/part/b.md") == "Dog and dog"
    expect read_file("part/b.md") == "Cat and cat"
  })
}
