// Puts a new file together from its pieces, which the cores rewrite in any order.
import ./markdown { Open }
import ./tally

// What came of rewriting one piece.
pub spec data Placed { size: Size, counts: List<Int>, left_open: Open }

// `started`, `placed` and `finished` count pieces, and `new_size`, `counts` and `left_open` are
// those of the pieces that are placed.
pub type Assembly {
  pub readonly piece_count: Size,
  pub readonly started: Size = 0,
  pub readonly placed: Size = 0,
  pub readonly finished: Size = 0,
  pub readonly new_size: Size = 0,
  pub readonly counts: List<Int>,
  left_open: Open = :nothing,
  pub readonly pieces: ProofOnly<List<Placed>> = proof_only([]),  // by number
}
  claim @finished <= @placed <= @started <= @piece_count and @pieces.size == @placed
  claim @left_open == (@pieces.last()?.left_open else :nothing)

  // Each piece's bytes and counts are added once.
  claim @new_size == @pieces.sum(piece => piece.size)
  claim every pair, count in @counts {
    count == @pieces.sum(piece => piece.counts.get(pair) else 0)
  }

pub fn Assembly.new(piece_count: Size, pair_count: Size) -> Assembly {
  claim result.piece_count == piece_count
    and result.started == 0
    and result.counts.size == pair_count

  Assembly { piece_count, counts: List.filled(pair_count, 0) }
}

pub fn Assembly.has_pieces_left(self) -> Bool { @started < @piece_count }

// Returns the number of the next piece, so that each goes to one core.
pub fn Assembly.start(edit self) -> Size {
  require @has_pieces_left()
  claim result == old @started and @started == result + 1 and @pieces == old @pieces

  @started += 1
  @started - 1
}

// Returns the markup that's open where a piece begins, or none until the one before it has been
// placed.
pub fn Assembly.open_before(self, number: Size) -> Open? {
  claim (result is not none) == (number == @placed)
  claim if result is some(open) { open == (@pieces.get(number - 1)?.left_open else :nothing) }

  if number == @placed { @left_open } else { none }
}

// Returns the piece's offset in the new file, or none until the one before it has been placed.
pub fn Assembly.place(
  edit self,
  number: Size,
  size: Size,
  counts: [Int],
  left_open: Open,
) -> Size? {
  require number < @started

  // The pieces are laid end to end in order, and none is placed twice.
  claim if number == old @placed {
    result == (old @pieces).sum(piece => piece.size)
      and @pieces == old @pieces + [Placed { size, counts, left_open }]
  } else {
    result is none and identical(self, old self)
  }

  if number != @placed { return none }
  @placed += 1
  @new_size += size
  @left_open = left_open
  tally.add_counts(edit @counts, counts)
  @pieces = proof_only(@pieces + [Placed { size, counts, left_open }])
  @new_size - size
}

// Says that a piece has been written, and returns true if it was the last.
pub fn Assembly.finish(edit self) -> Bool {
  require @finished < @placed
  claim @finished == old @finished + 1 and @pieces == old @pieces
  claim result == (@finished == @piece_count) and if result { @pieces.size == @piece_count }

  @finished += 1
  @finished == @piece_count
}

test "a piece waits for those before it, and is added once" {
  var file = Assembly(3, 2)
  expect [file.start(), file.start(), file.start()] == [0, 1, 2] and not file.has_pieces_left()
  expect file.place(1, 7, [1, 0], :nothing) is none
  expect file.place(0, 5, [2, 2], :comment) == 0
  expect file.place(0, 5, [2, 2], :comment) is none
  expect file.place(1, 7, [1, 0], :nothing) == 5
  expect file.place(2, 0, [0, 0], :nothing) == 12
  expect [file.finish(), file.finish(), file.finish()] == [false, false, true]
  expect (file.new_size, file.counts) == (12, [3, 2])
}

test "a piece begins with what the one before it left open" {
  var file = Assembly(2, 0)
  expect [file.start(), file.start()] == [0, 1]
  expect file.open_before(0) == :nothing and file.open_before(1) is none
  expect file.place(0, 5, [], :comment) == 0
  expect file.open_before(1) == :comment
}
