part of spellings

spec fn entry_end(pool: [u8], at: Int) -> Int {
  require 0 <= at <= pool.size - header_size

  at + header_size + pool[at] + pool[at + 1]
}

// The pool has a spelling of the pair's old term here, and then its replacement.
spec fn is_entry(pool: [u8], at: Int, pair: Pair) -> Bool {
  if not (0 <= at <= pool.size - header_size and entry_end(pool, at) <= pool.size) { return false }
  middle = at + header_size + pool[at]
  found = pool[at + header_size..middle]
  pool[at] <= max_size
    and pool[at + 1] <= max_size
    and is_utf8(found)
    and letters.folded_from(found, 0) == letters.folded_from(pair.old_term, 0)
    and pool[middle..entry_end(pool, at)] == rules.wording(pair, found)
}

spec fn is_run(pool: [u8], at: Int, end: Int, pair: Pair) -> Bool {
  decreases end - at

  if at >= end { return at == end }
  is_entry(pool, at, pair) and is_run(pool, entry_end(pool, at), end, pair)
}

spec fn is_list(pool: [u8], at: Int, pair: Pair) -> Bool {
  any end in max(at, 0)..pool.size { pool[end] == 0 and is_run(pool, at, end, pair) }
}

// A record with no spellings needn't have the right number.
spec fn is_record(pool: [u8], tag: Int, number: Int, pair: Pair) -> Bool {
  is_list(pool, tag + number_size, pair)
    and (pool.le32(tag) == number or pool.get(tag + number_size) == 0)
}

proof fn run_stays(pool: [u8], longer: [u8], at: Int, end: Int, pair: Pair) {
  require pool.is_prefix_of(longer), is_run(pool, at, end, pair)
  claim is_run(longer, at, end, pair)
  decreases end - at

  if at < end {
    (middle, next) = (at + header_size + pool[at], entry_end(pool, at))
    run_stays(pool, longer, next, end, pair)
  }
}

proof fn run_grows(pool: [u8], at: Int, end: Int, pair: Pair) {
  require is_run(pool, at, end, pair), is_entry(pool, end, pair)
  claim is_run(pool, at, entry_end(pool, end), pair)
  decreases end - at

  if at < end { run_grows(pool, entry_end(pool, at), end, pair) }
}

proof fn record_stays(pool: [u8], longer: [u8], tag: u32, number: Int, pair: Pair) {
  require pool.is_prefix_of(longer), is_record(pool, tag, number, pair)
  claim is_record(longer, tag, number, pair)

  prove every end in 0..pool.size {
    if is_run(pool, tag + number_size, end, pair) { is_run(longer, tag + number_size, end, pair) }
  } by {
    run_stays(pool, longer, tag + number_size, end, pair)
  }
}

proof fn list_goes_on(pool: [u8], at: Int, pair: Pair) {
  require is_list(pool, at, pair), 0 <= at < pool.size, pool[at] != 0
  claim is_entry(pool, at, pair) and is_list(pool, entry_end(pool, at), pair)
}
