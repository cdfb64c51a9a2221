// Rewrites a batch's files on all the cores, a piece at a time, while one more thread syncs.
import cli
import cores
import io
import system { FsError }
import ./assembly { Assembly }
import ./batch { Batch, Job }
import ./board { Board, Fault, Piece, Transfer, Work }
import ./cuts { Cuts }
import ./glossary { Glossary }
import ./markdown { Open }
import ./new_file { NewFile }
import ./overlaps { Match }
import ./pieces { PieceSize, Source }
import ./rewrite { Rewriter, Workspace }
import ./rules
import ./tally { Outcome, Tally }
import ./utf8

// Tests make these small, to reach with a few bytes what otherwise takes megabytes.
pub data Sizes {
  piece: PieceSize = 255 << 10,  // A piece and its rewrite stay in a core's own cache.
  sync: Size = 32 << 20,  // The disk starts on this many new bytes, while the cores carry on.
}

// What every core reads.
pub type Setup { pub readonly rewriter: Rewriter, cuts: Cuts, sizes: Sizes, are_names_nested: Bool }
  claim identical(@rewriter.terms(), @cuts.terms)

pub fn Setup.new(terms: Glossary, sizes: Sizes, are_names_nested: Bool) -> Setup {
  claim identical(result.rewriter.terms(), terms)

  Setup { rewriter: Rewriter(terms), cuts: Cuts(terms), sizes, are_names_nested }
}

type Worker {
  setup: read Setup,
  inputs: [cli.File],
  batch: read Batch,
  jobs: [Job],
  buffer: List<u8> = [],
  space: Workspace = Workspace(),
  counts: List<Int>,
}

// Returns the batch's jobs, with most of their staged files created. A sync locks the folders that
// it's writing out, so a core that created a file during one would wait for the disk.
pub fn create_all(setup: Setup, inputs: [cli.File], batch: Batch) -> List<Job> {
  var jobs = batch.jobs()
  share_size = jobs.size.ceil_div(cores.count())
  firsts = List.filled_by(jobs.size.ceil_div(share_size), share => share * share_size)
  created = cores.map(firsts, first => {
    share = jobs[first..].first_items(share_size)
    share.map(job => {
      // An input that's a folder mustn't take the name that the files in it need.
      if setup.are_names_nested and not is_file(inputs[job.member.input].path()) { return false }
      batch.create_early(job)
    })
  })

  for number, edit job in jobs {
    job.is_created = created[number / share_size][number % share_size]
  }

  jobs
}

pub fn is_file(input: Path) -> Bool {
  (io.stat(input) catch _ { none })?.kind == :file
}

// Writes each job's new file in its stage, or compares it with the one that has its name. Also
// returns why a sync failed, if one did.
pub fn rewrite_all(
  setup: Setup,
  inputs: [cli.File],
  batch: Batch,
  jobs: [Job],
) -> (Tally, FsError?) {
  core_count = min(cores.count(), 255)
  pair_count = setup.rewriter.pair_count
  with Work = Board(jobs.size, core_count, pair_count, setup.sizes.sync) {
    cores.each(core_count + 1, core => {
      if core == core_count { return sync_meanwhile(batch) }
      var worker = Worker { setup, inputs, batch, jobs, counts: List.filled(pair_count, 0) }
      worker.run(core)
    })

    Work.take_results()
  }
}

// Nothing relies on these syncs, which only leave less for the last. But a failed write may be
// reported to just one sync, so a failure here counts.
fn sync_meanwhile(batch: Batch) {
  while board.sync_wanted.wait_for_item(() => Work.wants_sync()) is :ok(true) {
    batch.sync_so_far() catch e { return Work.fail_sync(e) }
  }
}

fn Worker.run(edit self, core: Size) {
  loop {
    :ok(task) = board.task_ready.wait_for_item(() => Work.next_task(core))
      else panic("nothing cancels a core")
    match task {
      :open(job) => @begin(job)
      :rewrite(piece) => @rewrite_piece(piece)
      :stop => return
    }
  }
}

fn Worker.path_of(self, job: Size) -> Path { @inputs[@jobs[job].member.input].path() }

fn Worker.begin(edit self, job: Size) {
  input = io.open(@path_of(job)) catch e { return give_up(job, e) }
  opened = input.stat() catch e { return give_up(job, e) }
  if opened.kind is not :file or opened.size == 0 { return @rewrite_whole(job, input) }
  (output, target) = @batch.open(@jobs[job], input) catch e { return give_up(job, e) }

  source = Source { id: input.handle.id(), size: opened.size, piece_size: @setup.sizes.piece }
  assembly = Assembly(source.piece_count(), @counts.size)
  @rewrite_piece(Work.add(Transfer { job, input, opened, source, output, target, assembly }))
}

fn give_up(job: Size, take e: io.Error) {
  Work.end_unopened()
  Work.end_job(job, :failed(e))
}

// This is for an input whose size isn't known, such as a pipe or a file in /proc.
fn Worker.rewrite_whole(edit self, job: Size, input: io.File) {
  Work.end_unopened()
  outcome = {
    @rewrite_bytes(job, input.read_all())
    (_output, target) = @batch.open(@jobs[job], input)
    @save_whole(job, target)
  } catch e {
    Outcome.failed(e)
  }

  Work.end_job(job, outcome)
}

spec fn is_rewrite(
  terms: Glossary,
  text: [u8],
  open: Open,
  chosen: [Match],
  bytes: [u8],
  counts: [Int],
) -> Bool {
  rules.is_choice(terms, text, open, chosen)
    and bytes == rules.replaced(terms, text, open, chosen)
    and every pair, count in counts { count == rules.count_of(chosen, pair) }
}

// The workspace has the text's rewrite, and the counts are those of this text alone.
spec fn Worker.has_rewritten(self, text: [u8], open: Open) -> Bool {
  is_rewrite(@setup.rewriter.terms(), text, open, @space.chosen, @space.output(), @counts)
    and @space.left_open == rules.left_open(@setup.rewriter.terms(), text, open)
}

fn Worker.rewrite_bytes(edit self, job: Size, bytes: [u8]) {
  claim if succeeds { @has_rewritten(bytes, :nothing) }
  claim fails == not is_utf8(bytes)

  text = bytes.utf8() else fail io.error(@path_of(job), :not_utf8)
  @counts.fill(0)
  @setup.rewriter.rewrite_into(text, :nothing, edit @space, edit @counts)
}

fn Worker.save_whole(self, job: Size, target: NewFile) -> Outcome {
  target.put_whole(@space.output()) catch reason { fail @batch.error(@jobs[job], reason) }
  :read_once(@counts)
}

fn Worker.rewrite_piece(edit self, piece: Piece) {
  // What's written for a piece that was read is its rewrite, and what's added is its counts.
  // It begins with the markup that the board says is open, and passes on what it leaves open.
  claim write_piece.calls.size == 1
  claim before write_piece(written, bytes, counts, left_open, chosen) {
    written.number == piece.number and every contents: List<u8> {
      if contents.size == piece.source.size
          and pieces.reads_agree_with(contents)
          and Worker.read_and_rewrite returned none {
        text = piece.source.piece((old self).setup.cuts, contents, piece.number)
        terms = (old self).setup.rewriter.terms()
        any open_before(asked, is_markdown) returned open {
          asked.number == piece.number
            and is_markdown == terms.is_markdown
            and is_rewrite(terms, text, open, chosen, bytes, counts)
            and left_open == rules.left_open(terms, text, open)
        }
      }
    }
  }

  var fault = @read_and_rewrite(piece)
  bytes = if fault is none { @space.output() } else { [] }
  write_piece(piece, bytes, @counts, @space.left_open, @space.chosen) catch reason {
    fault = :unwritten(reason)
  }

  transfer = Work.finish_piece(piece.job, bytes.size, fault) else return
  outcome = @finish(transfer) catch e { Outcome.failed(e) }
  Work.end_job(piece.job, outcome)
}

// `_chosen` lets the caller's claim name the matches that were replaced.
fn write_piece(
  piece: Piece,
  bytes: [u8],
  counts: [Int],
  left_open: Open,
  _chosen: ProofOnly<List<Match>>,
) {
  // A piece is placed once, and written once, at the place that it was given.
  claim wait_for_place.calls.size == 1 and NewFile.put.calls.size == 1
  claim before NewFile.put(_, at, written) {
    written == bytes and any wait_for_place(placed, size, added, passed) returned offset {
      placed.number == piece.number
        and size == bytes.size
        and added == counts
        and passed == left_open
        and offset == at
    }
  }

  piece.target.put(wait_for_place(piece, bytes.size, counts, left_open), bytes)
}

fn wait_for_place(piece: Piece, size: Size, counts: [Int], left_open: Open) -> Size {
  :ok(at) = board.piece_placed.wait_for_item(() => Work.place(piece, size, counts, left_open))
    else panic("nothing cancels a core")
  at
}

fn open_before(piece: Piece, is_markdown: Bool) -> Open {
  if not is_markdown { return :nothing }
  :ok(open) = board.piece_placed.wait_for_item(() => Work.open_before(piece))
    else panic("nothing cancels a core")
  open
}

fn Worker.read_and_rewrite(edit self, piece: Piece) -> Fault? {
  claim every contents: List<u8> {
    if contents.size == piece.source.size and pieces.reads_agree_with(contents) {
      text = piece.source.piece(@setup.cuts, contents, piece.number)
      match result {
        none => is_utf8(text) and any open_before(asked, is_markdown) returned open {
          asked.number == piece.number
            and is_markdown == @setup.rewriter.is_markdown
            and @has_rewritten(text, open)
        }
        some(:not_utf8) => not is_utf8(text)
        some(fault) => fault is :unread
      }
    }
  }

  @counts.fill(0)
  (start, end) = piece.source.read_piece(piece.number, @setup.cuts, edit @buffer) catch _ {
    return :unread
  }

  text = @buffer[start..end]
  if not utf8.is_valid(text) { return :not_utf8 }

  // Most pieces begin with nothing open. If the cores waited to know that, they'd only take turns.
  @setup.rewriter.rewrite_into(text, :nothing, edit @space, edit @counts)
  open = open_before(piece, @setup.rewriter.is_markdown)
  if open is not :nothing {
    @counts.fill(0)
    @setup.rewriter.rewrite_into(text, open, edit @space, edit @counts)
  }

  none
}

fn Worker.finish(edit self, take transfer: Transfer) -> Outcome {
  job = transfer.job

  // The pieces of a file that has changed may be from different versions, so it's read again.
  // `io.read` would take a longer version that's saved meanwhile for more of this one.
  if transfer.fault is some(:unread) or transfer.input.stat() != transfer.opened {
    input = io.open(@path_of(job))
    @rewrite_bytes(job, input.read_all())
    @batch.keep_private(@jobs[job], input, transfer.output)
    return @save_whole(job, transfer.target)
  }

  if transfer.fault is some(:not_utf8) { fail io.error(@path_of(job), :not_utf8) }
  if transfer.fault is some(:unwritten(reason)) { fail @batch.error(@jobs[job], reason) }
  transfer.target.end_at(transfer.assembly.new_size) catch reason {
    fail @batch.error(@jobs[job], reason)
  }

  :streamed(transfer.assembly.counts)
}

// Returns an input's counts, or none if it can't be read as text.
pub fn count_again(setup: Setup, path: Path) -> List<Int>? {
  input = io.open(path) catch _ { return none }
  size = input.size() catch _ { return none }
  source = Source { id: input.handle.id(), size, piece_size: setup.sizes.piece }
  var buffer = List<u8>(), space = Workspace(), counts = List.filled(setup.rewriter.pair_count, 0)
  for number in 0..source.piece_count() {
    (start, end) = source.read_piece(number, setup.cuts, edit buffer) catch _ { return none }
    if not utf8.is_valid(buffer[start..end]) { return none }
    setup.rewriter.rewrite_into(buffer[start..end], space.left_open, edit space, edit counts)
  }

  counts
}
