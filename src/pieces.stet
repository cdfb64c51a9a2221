// Reads one piece of a file. Piece n runs from the first cut in the file's nth stretch of
// `piece_size` bytes to the first cut after that stretch, and is empty if the stretch has none.
import system { Disk, FileId, FsError }
import ./cuts { Cuts, part_agrees, reach, reach_back }
import ./rules { between }

// The next cut is nearly always within this many bytes.
const margin = 512

pub type PieceSize = Int where 0 < it <= 1 << 30

pub data Source { id: FileId, size: Size, piece_size: PieceSize }

pub fn Source.piece_count(self) -> Size { @size.ceil_div(@piece_size) }

pub spec fn Source.piece_start(self, cuts: Cuts, contents: [u8], number: Int) -> Int {
  if number <= 0 { 0 } else { cuts.first_from(contents, number * @piece_size) }
}

// Each piece ends where the next one starts.
pub spec fn Source.piece(self, cuts: Cuts, contents: [u8], number: Int) -> [u8] {
  between(contents, @piece_start(cuts, contents, number), @piece_start(cuts, contents, number + 1))
}

// Each read so far gave what `contents` has there.
pub spec fn reads_agree_with(contents: [u8]) -> Bool {
  every Disk.read_at(_, at, bytes) returned answer {
    if answer is :ok(size) { appears_at(contents, between(bytes, 0, size), at) }
  }
}

// Returns where the piece is in `buffer`. Fails with `changed` if the file is shorter than it was.
pub fn Source.read_piece(self, number: Size, cuts: Cuts, edit buffer: List<u8>) -> (Size, Size) {
  require number < @piece_count()
  claim every contents: List<u8> {
    if succeeds and contents.size == @size and reads_agree_with(contents) {
      result.0 <= result.1 <= buffer.size
        and buffer[result.0..result.1] == @piece(cuts, contents, number)
    }
  }

  offset = max(number * @piece_size - reach_back, 0)
  stretch_start = number * @piece_size - offset
  stretch_end = stretch_start + @piece_size
  rest = @size - offset
  var size = min(stretch_end + margin, rest)
  @read_more(offset, 0, size, edit buffer)

  first_cut = if number == 0 { 0 } else { cuts.find(buffer[..size], stretch_start, stretch_end) }
  prove every contents: List<u8> {
    if contents.size == @size and reads_agree_with(contents) {
      if first_cut is some(cut) {
        @piece_start(cuts, contents, number) == offset + cut
      } else {
        @piece(cuts, contents, number) == []
      }
    }
  } by {
    if number > 0 {
      prove buffer[..size] == contents[offset..offset + size]
      found_in_part(cuts, contents, offset, offset + size, stretch_start, stretch_end, first_cut)
    }
  }

  start = first_cut else return (0, 0)
  loop {
    invariant size <= buffer.size and size <= rest and start <= size
    invariant every contents: List<u8> {
      if contents.size == @size and reads_agree_with(contents) {
        buffer[..size] == contents[offset..offset + size]
          and @piece_start(cuts, contents, number) == offset + start
      }
    }

    last_cut = cuts.find(buffer[..size], stretch_end, size)
    prove every contents: List<u8> {
      if contents.size == @size
          and reads_agree_with(contents)
          and (last_cut is not none or size == rest) {
        @piece_start(cuts, contents, number + 1) == offset + (last_cut else size)
      }
    } by {
      found_in_part(cuts, contents, offset, offset + size, stretch_end, size, last_cut)
    }

    if last_cut is some(end) { return (start, end) }
    if size == rest { return (start, size) }
    longer = min(2 * size, rest)
    @read_more(offset, size, longer, edit buffer)
    size = longer
  }
}

fn Source.read_more(self, offset: Size, from: Size, to: Size, edit buffer: List<u8>) {
  proved require from <= buffer.size

  buffer.grow_to(to, 0)

  // The core has nothing else to do, so this blocks. A read that yields may go to another thread.
  match Disk.read_at(@id, offset + from, edit buffer[from..to]) {
    :ok(size) => if size < to - from { fail FsError.changed }
    :failed(reason) => fail reason
  }
}

// The pieces, end to end.
pub spec fn Source.join_pieces(self, cuts: Cuts, contents: [u8], count: Int) -> [u8] {
  if count <= 0 {
    []
  } else {
    @join_pieces(cuts, contents, count - 1) + @piece(cuts, contents, count - 1)
  }
}

// The pieces have each of the file's bytes once, in order, and are all UTF-8 just if the file is.
pub proof fn pieces_cover(source: Source, cuts: Cuts, contents: [u8]) {
  require contents.size == source.size
  claim source.join_pieces(cuts, contents, source.piece_count()) == contents
  claim is_utf8(contents)
    == every number in 0..source.piece_count() { is_utf8(source.piece(cuts, contents, number)) }

  count = source.piece_count()
  prove every n in 0..count + 1 {
    source.join_pieces(cuts, contents, n)
      == between(contents, 0, source.piece_start(cuts, contents, n))
  }

  if is_utf8(contents) {} else if every number in 0..count {
    is_utf8(source.piece(cuts, contents, number))
  } {
    prove every n in 0..count + 1 { is_utf8(source.join_pieces(cuts, contents, n)) } by {
      if n > 0 {
        utf8_join(source.join_pieces(cuts, contents, n - 1), source.piece(cuts, contents, n - 1))
      }
    }
  }
}

// What `Cuts.find` says of a part of the file, from `start` up to `end`, goes for the whole.
proof fn found_in_part(
  cuts: Cuts,
  contents: [u8],
  start: Int,
  end: Int,
  from: Int,
  to: Int,
  found: Size?,
) {
  require 0 <= start <= end <= contents.size, from >= 0, start == 0 or from >= reach_back

  spec part = contents[start..end]

  require if found is some(cut) { from <= cut < to and cuts.is_at(part, cut) }
  require every at in from..(found else to) { not cuts.is_at(part, at) }

  claim if found is some(cut) { cuts.first_from(contents, start + from) == start + cut }
  claim if found is none and from <= to and (end == contents.size or to <= part.size - reach) {
    cuts.first_from(contents, start + from) == cuts.first_from(contents, start + to)
  }

  if found is not none or end == contents.size or to <= part.size - reach {
    prove every at in start + from..start + (found else to) { not cuts.is_at(contents, at) } by {
      part_agrees(cuts, contents, start, end, at - start)
    }

    if found is some(cut) { part_agrees(cuts, contents, start, end, cut) }
  }
}
