// Reads one piece of a file. Piece n runs from the first cut in the file's nth stretch of
// `piece_size` bytes to the first cut after that stretch, and is empty if the stretch has none.
import system { Disk, FileId, FsError }
import ./cuts { Cuts, reach_back }

// The next cut is nearly always within this many bytes.
const margin = 512

pub type PieceSize = Int where 0 < it <= 1 << 30

pub data Source { id: FileId, size: Size, piece_size: PieceSize }

pub fn Source.piece_count(self) -> Size { @size.ceil_div(@piece_size) }

// Returns where the piece is in `buffer`. Fails with `changed` if the file is shorter than it was.
pub fn Source.read_piece(self, number: Size, cuts: Cuts, edit buffer: List<u8>) -> (Size, Size) {
  offset = max(number * @piece_size - reach_back, 0)
  stretch_start = number * @piece_size - offset
  stretch_end = stretch_start + @piece_size
  rest = @size - offset
  var size = min(stretch_end + margin, rest)
  @read_more(offset, 0, size, edit buffer)

  start = if number == 0 {
    0
  } else {
    cuts.find(buffer[..size], stretch_start, stretch_end) else return (0, 0)
  }

  loop {
    if cuts.find(buffer[..size], stretch_end, size) is some(end) { return (start, end) }
    if size == rest { return (start, size) }
    longer = min(2 * size, rest)
    @read_more(offset, size, longer, edit buffer)
    size = longer
  }
}

fn Source.read_more(self, offset: Size, from: Size, to: Size, edit buffer: List<u8>) {
  buffer.grow_to(to, 0)

  // The core has nothing else to do, so this blocks. A read that yields may go to another thread.
  match Disk.read_at(@id, offset + from, edit buffer[from..to]) {
    :ok(size) => if size < to - from { fail FsError.changed }
    :failed(reason) => fail reason
  }
}
