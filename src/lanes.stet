// Lemmas for the loops that filter a list of numbers with vectors, 32 at a time.
import cpu/filters

pub spec fn is_rising(numbers: [u16]) -> Bool {
  every j in 0..numbers.size {
    every i in 0..j { numbers[i] < numbers[j] }
  }
}

pub spec fn numbers_below(end: Int) -> [u16] {
  claim result.size == max(end, 0)
  claim end > 65536 or (is_rising(result) and every i, number in result { number == i })

  range_list(0, end).map(i => u16.wrap(i))
}

// The row has the items from `at` on, and the mask has a bit for each that's kept.
pub proof fn batch_filters(
  items: [u16],
  is_kept: fn(u16) -> Bool,
  at: Int,
  row: [u16; 32],
  mask: u64,
) {
  require 0 <= at <= items.size
  require every k in 0..32 {
    if at + k < items.size {
      row[k] == items[at + k] and has_bit(mask, k) == is_kept(items[at + k])
    } else {
      not has_bit(mask, k)
    }
  }

  claim items[..at].filter(is_kept) + filters.selected(row, mask, 32)
    == items[..min(at + 32, items.size)].filter(is_kept)

  prove every n in 0..33 {
    items[..at].filter(is_kept) + filters.selected(row, mask, n)
      == items[..min(at + n, items.size)].filter(is_kept)
  }
}

pub proof fn filter_rises(items: [u16], is_kept: fn(u16) -> Bool) {
  require is_rising(items)
  claim is_rising(items.filter(is_kept))
}
