// reterm FILE... --glossary PAIRS [--protect PHRASES] --out FOLDER
//
// Writes a rewritten copy of each file, and prints a count for each pair of terms.
import cli
import file_details
import io
import system
import unix { FileControl }
import ./batch
import ./glossary { Glossary, Pair }
import ./output_names
import ./saving
import ./stage
import ./workers { Setup, Sizes }

// Replaces a whole glossary of terms in one pass, and prints a count for each pair.
data Options {
  inputs: Inputs,
  glossary: cli.File,       // on each line: an old term, a tab, a new term, maybe a tab and a or an
  protect: List<cli.File>,  // phrases that must stay as they are, one on each line
  markdown: Bool,           // leave Markdown's code, comments, tags and links alone
  out: cli.File,            // the folder for the new files
}

type Inputs = List<cli.File> where it.size > 0

Options is cli.Cli {
  inputs as "FILE",
  glossary as "-g --glossary PAIRS",
  protect as "-p --protect PHRASES",
  markdown as "-m --markdown",
  out as "-o --out FOLDER"
}

// The run can't start, so it has written nothing.
type Refusal { message: Text }

fn read_glossary(options: Options) -> Glossary {
  path = options.glossary.path()
  pairs = glossary.parse_pairs(io.read_text(path)) catch glossary.BadLine(bad) {
    fail Refusal { message: "{path.display()}: {bad.message()}" }
  }

  protected = options.protect.flat_map(file => glossary.parse_phrases(io.read_text(file.path())))
  Glossary { pairs, protected, is_markdown: options.markdown }
}

fn new_names(inputs: [cli.File]) -> List<Text> {
  paths: List<Text> = inputs.map(file => copy file.text())
  output_names.for_inputs(paths) catch clash {
    fail Refusal {
      message: "{paths[clash.first]} and {paths[clash.second]} would have the same new file",
    }
  }
}

fn count_table(pairs: [Pair], counts: [Int]) -> Text {
  var lines = ""
  for number, pair in pairs {
    lines.add("{counts[number]}\t{pair.old_term}\t{pair.new_term}\n")
  }

  lines
}

// Prints the message on standard error, with any control characters escaped, and returns the code.
fn report(exit_code: u8, message: Str) -> u8 {
  io.report(exit_code, "reterm: {system.unquoted_line(message)}")
}

fn run(options: Options, sizes: Sizes) -> u8 {
  terms = read_glossary(options)
  names = new_names(options.inputs)
  out = io.Folder.open_or_create(options.out.path())
  setup = Setup(terms, sizes, output_names.are_nested(names))
  totals = saving.save_all(setup, options.inputs, out, names)

  var exit_code: u8 = 0
  for input in 0..names.size {
    if totals.failures.get(input) is some(e) { exit_code = report(1, e.unquoted()) }
  }

  if totals.are_counts_lost {
    return report(1, "the counts were lost: a file that failed couldn't be counted again")
  }

  io.write_stdout(count_table(terms.pairs, totals.counts)) catch e {
    return report(1, "the counts were lost: {e.unquoted()}")
  }

  exit_code
}

fn run_with(sizes: Sizes) -> u8 {
  options = cli.read<Options>("reterm", reject_repeats: true) catch e { return cli.report(e) }
  run(options, sizes) catch e {
    match e {
      Refusal(refusal) => report(2, refusal.message)
      io.Error(error) => report(2, error.unquoted())
    }
  }
}

// A file is only ever created or opened for writing inside a stage. `write_at` and `resize` need a
// file that was opened like that, so they can't reach any other.
claim before io.Folder.create_new(_, path) { stage.is_in_stage(path) }
claim before io.Folder.open_to_write(_, path) { stage.is_in_stage(path) }
claim never uses io.Folder.open_to_write except [stage.Stage.reopen]

claim never uses io.Folder.rename_new except [batch.Batch.publish_group]

// Only what's in a stage is moved, and only stages are removed.
claim before io.Folder.rename_new(_, from, _) { stage.is_in_stage(from) }
claim before io.Folder.remove_tree(_, path) { stage.is_stage(path) }

// Only a file in a stage has its permissions changed, so one that's already there keeps its own.
claim before file_details.set_metadata(_, path) { stage.is_in_stage(path) }

// There's no other way to change a file, and none at all to replace a name.
claim never uses files except [
  files.read,
  io.Folder.open_or_create,
  io.Folder.make_folders,
  io.Folder.create_new,
  io.Folder.open_to_write,
  system.OpenFile.write_at,
  system.OpenFile.resize,
  file_details.set_metadata,
  io.Folder.rename_new,
  io.Folder.remove_tree,
  io.Folder.lock,
  io.Folder.sync_all,
  io.Folder.sync_tree,
  FileControl.sync_filesystem,
]

fn main() -> u8 { run_with(Sizes {}) }
