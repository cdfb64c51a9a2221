// Rewrites a batch's files on all the cores, a piece at a time, while one more thread syncs.
import cli
import cores
import io
import system { FsError }
import ./batch { Batch, Job }
import ./board { Board, Fault, Piece, Transfer, Work }
import ./cuts { Cuts }
import ./new_file { NewFile }
import ./pieces { PieceSize, Source }
import ./rewrite { Rewriter, Workspace }
import ./tally { Outcome, Tally }
import ./utf8

// Tests make these small, to reach with a few bytes what otherwise takes megabytes.
pub data Sizes {
  piece: PieceSize = 255 << 10,  // A piece and its rewrite stay in a core's own cache.
  sync: Size = 32 << 20,  // The disk starts on this many new bytes, while the cores carry on.
}

// What every core reads.
pub data Setup { rewriter: Rewriter, cuts: Cuts, sizes: Sizes, are_names_nested: Bool }

type Worker {
  setup: read Setup,
  inputs: [cli.File],
  files: read Batch,
  jobs: [Job],
  buffer: List<u8> = [],
  space: Workspace = Workspace(),
  counts: List<Int>,
}

// Returns the batch's jobs, with most of their staged files created. A sync locks the folders that
// it's writing out, so a core that created a file during one would wait for the disk.
pub fn create_all(setup: Setup, inputs: [cli.File], files: Batch) -> List<Job> {
  var jobs = files.jobs()
  share_size = jobs.size.ceil_div(cores.count())
  firsts = List.filled_by(jobs.size.ceil_div(share_size), share => share * share_size)
  created = cores.map(firsts, first => {
    share = jobs[first..].first_items(share_size)
    share.map(job => {
      // An input that's a folder mustn't take the name that the files in it need.
      if setup.are_names_nested and not is_file(inputs[job.member.file].path()) { return false }
      files.create_early(job)
    })
  })

  for number, edit job in jobs {
    job.is_created = created[number / share_size][number % share_size]
  }

  jobs
}

fn is_file(input: Path) -> Bool {
  (io.stat(input) catch _ { none })?.kind == :file
}

// Writes each job's new file in its stage, or compares it with the one that has its name. Also
// returns why a sync failed, if one did.
pub fn rewrite_all(
  setup: Setup,
  inputs: [cli.File],
  files: Batch,
  jobs: [Job],
) -> (Tally, FsError?) {
  core_count = min(cores.count(), 255)
  pair_count = setup.rewriter.pair_count
  with Work = Board(jobs.size, core_count, pair_count, setup.sizes.sync) {
    cores.each(core_count + 1, core => {
      if core == core_count { return sync_meanwhile(files) }
      var worker = Worker { setup, inputs, files, jobs, counts: List.filled(pair_count, 0) }
      worker.run(core)
    })

    Work.take_results()
  }
}

// Nothing relies on these syncs, which only leave less for the last. But a failed write may be
// reported to just one sync, so a failure here counts.
fn sync_meanwhile(files: Batch) {
  while board.sync_wanted.wait_for_item(() => Work.wants_sync()) is :ok(true) {
    files.sync_so_far() catch e { return Work.fail_sync(e) }
  }
}

fn Worker.run(edit self, core: Size) {
  loop {
    :ok(task) = board.task_ready.wait_for_item(() => Work.next_task(core))
      else panic("nothing cancels a core")
    match task {
      :open(job) => @begin(job)
      :rewrite(piece) => @rewrite_piece(piece)
      :stop => return
    }
  }
}

fn Worker.path_of(self, job: Size) -> Path { @inputs[@jobs[job].member.file].path() }

fn Worker.begin(edit self, job: Size) {
  // Whatever can't be read in pieces is read whole, which also says best why it can't be read.
  input = io.open(@path_of(job)) catch _ { return @rewrite_whole(job, none) }
  opened = input.stat() catch _ { return @rewrite_whole(job, input) }
  if opened.kind is not :file | :folder { return @rewrite_whole(job, input) }
  if opened.kind is :folder or opened.size == 0 { return @rewrite_whole(job, none) }
  (output, target) = @files.open(@jobs[job]) catch _ { return @rewrite_whole(job, none) }

  source = Source { id: input.handle.id(), size: opened.size, piece_size: @setup.sizes.piece }
  counts = List.filled(@counts.size, 0)
  @rewrite_piece(Work.add(Transfer { job, input, opened, source, output, target, counts }))
}

// A pipe can only be opened once, so it's passed as `stream`.
fn Worker.rewrite_whole(edit self, job: Size, take stream: io.File?) {
  Work.end_unopened()
  outcome = {
    bytes = if stream is some(file) { file.read_all() } else { io.read(@path_of(job)) }
    @rewrite_bytes(job, bytes)
    (_output, target) = @files.open(@jobs[job])
    @save_whole(job, target)
  } catch e {
    Outcome.failed(e)
  }

  Work.end_job(job, outcome)
}

fn Worker.rewrite_bytes(edit self, job: Size, bytes: [u8]) {
  text = bytes.utf8() else fail io.error(@path_of(job), :not_utf8)
  @counts.fill(0)
  @setup.rewriter.rewrite_into(text, edit @space, edit @counts)
}

fn Worker.save_whole(self, job: Size, target: NewFile) -> Outcome {
  target.put_whole(@space.output()) catch reason { fail @files.error(@jobs[job], reason) }
  :read_once(@counts)
}

fn Worker.rewrite_piece(edit self, piece: Piece) {
  @counts.fill(0)
  var fault = @read_and_rewrite(piece)
  bytes = if fault is none { @space.output() } else { [] }
  :ok(at) = board.piece_placed.wait_for_item(() => Work.place(piece, bytes.size))
    else panic("nothing cancels a core")
  piece.target.put(at, bytes) catch reason { fault = :unwritten(reason) }

  transfer = Work.finish_piece(piece.job, bytes.size, @counts, fault) else return
  outcome = @finish(transfer) catch e { Outcome.failed(e) }
  Work.end_job(piece.job, outcome)
}

fn Worker.read_and_rewrite(edit self, piece: Piece) -> Fault? {
  (start, end) = piece.source.read_piece(piece.number, @setup.cuts, edit @buffer) catch _ {
    return :unread
  }

  text = @buffer[start..end]
  if not utf8.is_valid(text) { return :not_utf8 }
  @setup.rewriter.rewrite_into(text, edit @space, edit @counts)
  none
}

fn Worker.finish(edit self, take transfer: Transfer) -> Outcome {
  job = transfer.job

  // The pieces of a file that has changed may be from different versions, so it's read again.
  if transfer.fault is some(:unread) or transfer.input.stat() != transfer.opened {
    @rewrite_bytes(job, io.read(@path_of(job)))
    return @save_whole(job, transfer.target)
  }

  if transfer.fault is some(:not_utf8) { fail io.error(@path_of(job), :not_utf8) }
  if transfer.fault is some(:unwritten(reason)) { fail @files.error(@jobs[job], reason) }
  transfer.target.end_at(transfer.new_size) catch reason { fail @files.error(@jobs[job], reason) }
  :streamed(take transfer.counts)
}
