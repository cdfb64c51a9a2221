// Shares out a batch's work among the cores: files to open, and pieces of the files that are open.
//
// A piece's place in its new file depends on the sizes of the pieces before it. So a core waits for
// those to be rewritten, though not for them to be written. In Markdown, it also needs the markup
// that they left open.
import io
import system { FsError }
import tasks
import ./assembly { Assembly }
import ./markdown { Open }
import ./new_file { NewFile }
import ./pieces { Source }
import ./tally { Tally }

// What went wrong with a piece. A later case counts for more than an earlier one.
pub type Fault = unwritten(FsError) | not_utf8 | unread

// A file that's being rewritten. The two `io.File`s keep `source` and `target` open.
pub data Transfer {
  job: Size,
  input: io.File,
  opened: io.Stat,
  source: Source,
  output: io.File,
  target: NewFile,
  assembly: Assembly,
  fault: Fault? = none,
}

pub data Piece { job: Size, number: Size, source: Source, target: NewFile }

pub type Task = open(job: Size) | rewrite(Piece) | stop

// The jobs from `first` up to `end`, which no core has begun.
data Share { first: Size, end: Size }

// Each core starts in its own part of the list, so that they seldom work in the same folder.
pub type Board {
  shares: List<Share>,
  transfers: List<Transfer> = [],
  jobs_left: Size,     // that haven't ended
  opening: Size = 0,   // jobs that may yet add a transfer
  unsynced: Size = 0,  // bytes
  sync_size: Size,
  is_sync_due: Bool = false,
  tally: Tally,
  sync_failure: FsError? = none,
}

pub locked port Work = Board {
  next_task,
  add,
  open_before,
  place,
  finish_piece,
  end_job,
  end_unopened,
  wants_sync,
  fail_sync,
  take_results,
}

pub const task_ready = tasks.Notify.new()
pub const piece_placed = tasks.Notify.new()
pub const sync_wanted = tasks.Notify.new()

pub fn Board.new(job_count: Size, core_count: Size, pair_count: Size, sync_size: Size) -> Board {
  shares = List.filled_by(core_count, core => Share {
    first: job_count * core / core_count,
    end: job_count * (core + 1) / core_count,
  })

  Board { shares, jobs_left: job_count, sync_size, tally: Tally(job_count, pair_count) }
}

// Returns none if there's nothing to do until another core has opened its file. With more files
// open than there are cores, each core mostly has one to itself, and doesn't wait to place a piece.
pub fn Board.next_task(edit self, core: Size) -> Task? {
  unstarted = @transfers.count(has_pieces_left)
  if unstarted < 2 * @shares.size and @take_job(core) is some(job) { return :open(job) }
  if unstarted > 0 {
    best = @transfers.find_min_by(
      transfer => (
        not has_pieces_left(transfer),
        transfer.assembly.started - transfer.assembly.finished,
        transfer.assembly.started - transfer.assembly.piece_count,
      )
    ) else panic("a transfer has pieces left")

    return :rewrite(@transfers[best].start_piece())
  }

  if @opening == 0 { :stop } else { none }
}

fn has_pieces_left(transfer: Transfer) -> Bool { transfer.assembly.has_pieces_left() }

fn Transfer.start_piece(edit self) -> Piece {
  Piece { job: @job, number: @assembly.start(), source: @source, target: @target }
}

// A core that has finished its share takes the second half of the largest.
fn Board.take_job(edit self, core: Size) -> Size? {
  if @shares[core].first == @shares[core].end {
    other = try @shares.find_max_by(share => share.end - share.first)
    Share { first, end } = copy @shares[other]
    if first == end { return none }
    middle = (first + end) / 2
    @shares[other].end = middle
    @shares[core] = Share { first: middle, end }
  }

  @opening += 1
  @shares[core].first += 1
  @shares[core].first - 1
}

// Returns the file's first piece, for the core that opened it.
pub fn Board.add(edit self, take transfer: Transfer) -> Piece {
  var added = transfer
  piece = added.start_piece()
  @opening -= 1
  if has_pieces_left(added) or @opening == 0 { task_ready.wake_all() }
  @transfers.push(added)
  piece
}

fn Board.position_of(self, job: Size) -> Size {
  @transfers.find_where(transfer => transfer.job == job) else panic("a piece's file is open")
}

// Returns the markup that's open where the piece begins, or none until the one before it has been
// placed.
pub fn Board.open_before(self, piece: Piece) -> Open? {
  @transfers[@position_of(piece.job)].assembly.open_before(piece.number)
}

// Returns the piece's offset in the new file, or none until the one before it has been placed.
pub fn Board.place(edit self, piece: Piece, size: Size, counts: [Int], left_open: Open) -> Size? {
  edit file = @transfers[@position_of(piece.job)].assembly
  offset = try file.place(piece.number, size, counts, left_open)
  if file.started > file.placed { piece_placed.wake_all() }
  offset
}

// Returns the file, once all its pieces are finished.
pub fn Board.finish_piece(edit self, job: Size, size: Size, fault: Fault?) -> Transfer? {
  @unsynced += size
  if not @is_sync_due and @unsynced >= @sync_size {
    @is_sync_due = true
    sync_wanted.wake_all()
  }

  position = @position_of(job)
  edit transfer = @transfers[position]
  if weight_of(fault) > weight_of(transfer.fault) { transfer.fault = fault }
  if transfer.assembly.finish() { @transfers.swap_remove(position) } else { none }
}

fn weight_of(fault: Fault?) -> Int {
  match fault {
    none => 0
    some(:unwritten(_)) => 1
    some(:not_utf8) => 2
    some(:unread) => 3
  }
}

pub fn Board.end_job(edit self, job: Size, take outcome: tally.Outcome) {
  @tally.add(job, outcome)
  @jobs_left -= 1
  if @jobs_left == 0 { sync_wanted.wake_all() }
}

// Says that a job won't add a transfer.
pub fn Board.end_unopened(edit self) {
  @opening -= 1
  if @opening == 0 { task_ready.wake_all() }
}

// Returns true if it's time for a sync, false if all the jobs have ended, and otherwise none.
pub fn Board.wants_sync(edit self) -> Bool? {
  if @jobs_left == 0 { return false }
  if not @is_sync_due { return none }
  (@unsynced, @is_sync_due) = (0, false)
  true
}

pub fn Board.fail_sync(edit self, reason: FsError) { @sync_failure = reason }

pub fn Board.take_results(edit self) -> (Tally, FsError?) {
  (replace(edit @tally, Tally(0, 0)), @sync_failure)
}
