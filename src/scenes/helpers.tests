// What the scenes share.
import sim
import server/scenarios { CommandResult, main_host, read_file, run_command, write_file }
import ../main { small, with_sizes }
import ../workers { Sizes }

// Runs the command on one page, both whole and in small pieces.
pub fn expect_page(pairs: Str, keep: Str, page: Str, new_page: Str, table: Str, options: Str = "") {
  with_sizes(each(Sizes {}, small), () => {
    write_file("terms.tsv", pairs)
    write_file("keep.txt", keep)
    write_file("a.md", page)
    result = run_command("a.md -g terms.tsv -p keep.txt -o new{options}")
    expect read_file("new/a.md") == new_page
    expect result == CommandResult { stdout: table }
  })
}

// Returns the path of every file in the folder "new", hidden ones too, in order.
pub fn new_files() -> List<Text> {
  var names = List<Text>()
  main_host().edit_disk(disk => {
    names = disk.files.keys().filter(name => name.contains("new/"))
  })

  names.sorted()
}

// Runs the command once for each of its file operations, and calls `interrupt` just before that
// one. The last run isn't interrupted. Each run has an output folder of its own, and `check` gets
// that folder, the run's result, and what `interrupt` returned, if it was called.
pub fn before_each_file_operation<T, E>(
  arguments: Str,
  prepare: fn() fails E,
  interrupt: concurrent fn(Str) -> T fails E,
  check: fn(Str, CommandResult, T?),
) {
  var operation = 0
  loop {
    operation += 1
    out = "new{operation}"
    prepare()
    (result, outcome) = sim.pause_at_file_operation(
      operation,
      1m,
      () => run_command("{arguments} -o {out}"),
      _ => interrupt(out),
    )

    check(out, result, outcome)
    if outcome is none { break }
  }
}
