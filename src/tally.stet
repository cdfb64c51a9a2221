// Adds up the counts of a batch's files.
//
// A file can still fail after it's been counted, as its name is given. Keeping every file's counts
// for that would take more memory than all else. So such a file is counted again, and taken off.
import io

pub type Outcome =
  | streamed(counts: List<Int>)
  | read_once(counts: List<Int>)  // The input may be a pipe, so it can't be counted again.
  | failed(io.Error)

pub type Tally {
  pub readonly counts: List<Int>,
  pub readonly failures: Map<Size, io.Error> = Map(),  // by job, like the next two
  fingerprints: List<u64>,
  kept: Map<Size, List<(Size, Int)>> = Map(),  // the pairs that were replaced, and their counts
}

// An input gave other counts the second time.
pub data Miscounted {}

pub fn Tally.new(job_count: Size, pair_count: Size) -> Tally {
  Tally { counts: List.filled(pair_count, 0), fingerprints: List.filled(job_count, u64(0)) }
}

pub simd fn add_counts(edit totals: [Int], counts: [Int]) {
  require totals.size == counts.size
  claim every pair, total in totals { total == (old totals)[pair] + counts[pair] }

  for pair in 0..counts.size { totals[pair] += counts[pair] }
}

simd fn fingerprint(counts: [Int]) -> u64 {
  var sum: u64 = 0
  for pair in 0..counts.size {
    weight = u64(pair + 1) *% 0x9e37_79b9_7f4a_7c15
    sum +%= (weight ^ (weight >> 29)) *% u64.wrap(counts[pair])
  }

  sum
}

pub fn Tally.add(edit self, job: Size, take outcome: Outcome) {
  // A file that failed isn't counted.
  claim @counts.size == old @counts.size
  claim match old outcome {
    :streamed(counts) | :read_once(counts) => every pair, total in @counts {
      total == (old @counts)[pair] + counts[pair]
    }
    :failed(_) => @counts == old @counts and @failures.has(job)
  }

  match take outcome {
    :streamed(counts) => {
      add_counts(edit @counts, counts)
      @fingerprints[job] = fingerprint(counts)
    }
    :read_once(counts) => {
      add_counts(edit @counts, counts)
      edit kept = @kept.get_or_insert(job, [])
      for pair, count in counts {
        if count > 0 { kept.push((pair, count)) }
      }
    }
    :failed(e) => @failures[job] = e
  }
}

// Takes a job's counts off. `recount` returns none if it can't read the input.
pub fn Tally.take_back(edit self, job: Size, recount: fn() -> List<Int>?) {
  if @kept.get(job) is some(kept) {
    for (pair, count) in kept { @counts[pair] -= count }
    return
  }

  counts = recount() else fail Miscounted {}
  if fingerprint(counts) != @fingerprints[job] { fail Miscounted {} }
  for pair, count in counts { @counts[pair] -= count }
}
