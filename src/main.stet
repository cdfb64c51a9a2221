// reterm FILE... --glossary PAIRS [--protect PHRASES] --out FOLDER
//
// Writes a rewritten copy of each file, and prints a count for each pair of terms.
import cli
import cores
import io
import system
import ./glossary { Glossary, Pair }
import ./output_names
import ./rewrite { Rewriter }

// Replaces a whole glossary of terms in one pass, and prints a count for each pair.
data Options {
  files: Files,
  glossary: cli.File,       // the pairs: an old term, a tab and a new term on each line
  protect: List<cli.File>,  // phrases that must stay as they are, one on each line
  out: cli.File,            // the folder for the new files
}

type Files = List<cli.File> where it.size > 0

Options is cli.Cli {
  files as "FILE",
  glossary as "-g --glossary PAIRS",
  protect as "-p --protect PHRASES",
  out as "-o --out FOLDER"
}

// The run can't start, so it has written nothing.
type Refusal { message: Text }

// One input, and its new file's path inside the output folder.
type Job { input: Path, name: Text }

type Outcome = written(counts: List<Int>) | failed(message: Text)

fn read_glossary(options: Options) -> Glossary {
  path = options.glossary.path()
  pairs = glossary.parse_pairs(io.read_text(path)) catch glossary.BadLine(bad) {
    fail Refusal { message: "{path.display()}: {bad.message()}" }
  }

  protected = options.protect.flat_map(file => glossary.parse_phrases(io.read_text(file.path())))
  Glossary { pairs, protected }
}

fn plan_jobs(files: [cli.File]) -> List<Job> {
  paths: List<Text> = files.map(file => copy file.text())
  names = output_names.for_inputs(paths) catch clash {
    fail Refusal {
      message: "{paths[clash.first]} and {paths[clash.second]} would have the same new file",
    }
  }

  List.filled_by(files.size, i => Job { input: files[i].path(), name: names[i] })
}

// Never replaces a file. One that already holds these bytes counts as saved, so that a run that was
// cut short can be repeated.
fn save_new_file(out: io.Folder, name: Str, bytes: [u8]) {
  folder = if name.cut_last('/') is (parent, some(_)) { parent } else { "" }
  if folder != "" { out.make_folders(folder) }
  out.save_new(name, bytes) catch e {
    if e.reason is not :exists or out.read(name) != bytes { fail e }
    out.sync(name)
    out.sync(folder)
  }
}

fn rewrite_file(rewriter: Rewriter, job: Job, out: io.Folder) -> List<Int> {
  var space = rewrite.Workspace(), counts = List.filled(rewriter.pair_count, 0)
  rewriter.rewrite_into(io.read_text(job.input), edit space, edit counts)
  save_new_file(out, job.name, space.output())
  counts
}

fn run_job(rewriter: Rewriter, job: Job, out: io.Folder) -> Outcome {
  counts = rewrite_file(rewriter, job, out) catch e { return :failed(e.unquoted()) }
  :written(counts)
}

// The counts of the files that were written, and why the others weren't.
type Totals { counts: List<Int>, failures: List<Text> = [] }

fn Totals.add(edit self, take outcome: Outcome) {
  match take outcome {
    :written(counts) => for pair, count in counts { @counts[pair] += count }
    :failed(message) => @failures.push(message)
  }
}

fn count_table(pairs: [Pair], counts: [Int]) -> Text {
  var lines = ""
  for number, pair in pairs {
    lines.add("{counts[number]}\t{pair.old_term}\t{pair.new_term}\n")
  }

  lines
}

// Prints the message on standard error, with any control characters escaped, and returns the code.
fn report(exit_code: u8, message: Str) -> u8 {
  io.report(exit_code, "reterm: {system.unquoted_line(message)}")
}

fn run(options: Options) -> u8 {
  terms = read_glossary(options)
  jobs = plan_jobs(options.files)
  out = io.Folder.open_or_create(options.out.path())
  rewriter = Rewriter(terms)
  totals = cores.fold(
    jobs,
    :in_order,
    Totals { counts: List.filled(terms.pairs.size, 0) },
    job => run_job(rewriter, job, out),
    (edit totals, take outcome) => totals.add(outcome),
  )

  var exit_code: u8 = 0
  for message in totals.failures { exit_code = report(1, message) }
  io.write_stdout(count_table(terms.pairs, totals.counts)) catch e {
    return report(1, "the counts were lost: {e.unquoted()}")
  }

  exit_code
}

fn main() -> u8 {
  // Nothing is removed, renamed or written over: the only way to write is to save a new file.
  claim never uses files except [
    files.read,
    io.Folder.open_or_create,
    io.Folder.make_folders,
    io.Folder.save_new,
    io.Folder.sync,
    io.Folder.read,
  ]

  options = cli.read<Options>("reterm") catch e { return cli.report(e) }
  run(options) catch e {
    match e {
      Refusal(refusal) => report(2, refusal.message)
      io.Error(error) => report(2, error.unquoted())
    }
  }
}
