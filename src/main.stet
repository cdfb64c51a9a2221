// reterm FILE... --glossary PAIRS [--protect PHRASES] --out FOLDER
//
// Writes a rewritten copy of each file, and prints a count for each pair of terms.
import cli
import cores
import io
import system
import ./batch { Batch }
import ./glossary { Glossary, Pair }
import ./output_names
import ./rewrite { Rewriter }
import ./stage

// Replaces a whole glossary of terms in one pass, and prints a count for each pair.
data Options {
  files: Files,
  glossary: cli.File,       // the pairs: an old term, a tab and a new term on each line
  protect: List<cli.File>,  // phrases that must stay as they are, one on each line
  out: cli.File,            // the folder for the new files
}

type Files = List<cli.File> where it.size > 0

Options is cli.Cli {
  files as "FILE",
  glossary as "-g --glossary PAIRS",
  protect as "-p --protect PHRASES",
  out as "-o --out FOLDER"
}

// The run can't start, so it has written nothing.
type Refusal { message: Text }

fn read_glossary(options: Options) -> Glossary {
  path = options.glossary.path()
  pairs = glossary.parse_pairs(io.read_text(path)) catch glossary.BadLine(bad) {
    fail Refusal { message: "{path.display()}: {bad.message()}" }
  }

  protected = options.protect.flat_map(file => glossary.parse_phrases(io.read_text(file.path())))
  Glossary { pairs, protected }
}

fn new_names(files: [cli.File]) -> List<Text> {
  paths: List<Text> = files.map(file => copy file.text())
  output_names.for_inputs(paths) catch clash {
    fail Refusal {
      message: "{paths[clash.first]} and {paths[clash.second]} would have the same new file",
    }
  }
}

type Outcome = staged(counts: List<Int>) | failed(io.Error)

fn rewrite_file(rewriter: Rewriter, input: Path, files: Batch, job: batch.Job) -> List<Int> {
  var space = rewrite.Workspace(), counts = List.filled(rewriter.pair_count, 0)
  rewriter.rewrite_into(io.read_text(input), edit space, edit counts)
  (_file, target) = files.open(job)
  {
    target.put(0, space.output())
    target.end_at(space.output().size)
  } catch reason {
    fail files.error(job, reason)
  }

  counts
}

// The counts of the files that were written, and why the others weren't.
type Totals { counts: List<Int>, failures: batch.Failures = Map() }

fn run_batch(rewriter: Rewriter, inputs: [cli.File], files: Batch, edit totals: Totals) {
  jobs = files.jobs()
  outcomes = cores.map(jobs, job => {
    counts = rewrite_file(rewriter, inputs[job.member.file].path(), files, job) catch e {
      return Outcome.failed(e)
    }

    Outcome.staged(counts)
  })

  for i, outcome in outcomes {
    if outcome is :failed(e) { totals.failures[jobs[i].member.file] = e }
  }

  files.publish(edit totals.failures)
  for i, outcome in outcomes {
    if outcome is :staged(counts) and not totals.failures.has(jobs[i].member.file) {
      for pair, count in counts { totals.counts[pair] += count }
    }
  }
}

fn count_table(pairs: [Pair], counts: [Int]) -> Text {
  var lines = ""
  for number, pair in pairs {
    lines.add("{counts[number]}\t{pair.old_term}\t{pair.new_term}\n")
  }

  lines
}

// Prints the message on standard error, with any control characters escaped, and returns the code.
fn report(exit_code: u8, message: Str) -> u8 {
  io.report(exit_code, "reterm: {system.unquoted_line(message)}")
}

fn run(options: Options) -> u8 {
  terms = read_glossary(options)
  names = new_names(options.files)
  out = io.Folder.open_or_create(options.out.path())
  rewriter = Rewriter(terms)
  var totals = Totals { counts: List.filled(terms.pairs.size, 0) }
  for homes in batch.plan(out, names) {
    run_batch(rewriter, options.files, Batch(out, names, homes), edit totals)
  }

  var exit_code: u8 = 0
  for file in 0..names.size {
    if totals.failures.get(file) is some(e) { exit_code = report(1, e.unquoted()) }
  }

  io.write_stdout(count_table(terms.pairs, totals.counts)) catch e {
    return report(1, "the counts were lost: {e.unquoted()}")
  }

  exit_code
}

fn main() -> u8 {
  // No file that's there is opened to be written, no name is replaced, and only stages are removed.
  claim never uses files except [
    files.read,
    io.Folder.open_or_create,
    io.Folder.make_folders,
    io.Folder.create_new,
    system.OpenFile.write_at,
    io.Folder.rename_new,
    io.Folder.lock,
    io.Folder.sync_all,
    io.Folder.sync_tree,
    stage.remove_stage,
  ]

  options = cli.read<Options>("reterm") catch e { return cli.report(e) }
  run(options) catch e {
    match e {
      Refusal(refusal) => report(2, refusal.message)
      io.Error(error) => report(2, error.unquoted())
    }
  }
}
