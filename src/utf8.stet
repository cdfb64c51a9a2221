// Checks that bytes are UTF-8. The library's check takes half as long again on prose with a curly
// quote every few lines, since it switches between a loop for ASCII and one for the rest.
import masks
import cpu/simd512
import ./chars

const block_size = 64

fn plain_is_valid(bytes: [u8]) -> Bool { bytes.utf8() is not none }

pub fn is_valid(bytes: [u8]) -> Bool {
  claim same as plain_is_valid
  claim result == is_utf8(bytes)

  var checked: Size = 0
  while checked < bytes.size {
    // What's been checked is whole characters.
    invariant checked <= bytes.size and is_utf8(bytes[..checked])
    decreases bytes.size - checked

    spec before = checked
    checked += count_plain_bytes(bytes[checked..])
    proof grows(bytes, before, checked)

    // The library takes what's odd, and the end. It gets whole characters, if there are any.
    var end = min(checked + 16 * block_size, bytes.size)
    while end < bytes.size and chars.is_continuation_byte(bytes[end]) { end += 1 }
    proof grows(bytes, checked, end)
    if bytes[checked..end].utf8() is none { return false }
    checked = end
  }

  true
}

// A valid start stays valid with a valid part after it, and no valid text has another kind of part.
proof fn grows(bytes: [u8], from: Int, to: Int) {
  require 0 <= from <= to <= bytes.size, is_utf8(bytes[..from])
  claim if is_utf8(bytes[from..to]) { is_utf8(bytes[..to]) }
  claim if is_utf8(bytes) and not is_continuation_byte(bytes, to) { is_utf8(bytes[from..to]) }

  if is_utf8(bytes) and not is_continuation_byte(bytes, to) { utf8_match(bytes, bytes[..from], 0) }
}

spec fn is_at_least(bytes: [u8], at: Int, least: Int) -> Bool {
  0 <= at < bytes.size and bytes[at] >= least
}

// One of the two bytes before this position begins a character that reaches it.
spec fn is_owed(bytes: [u8], at: Int) -> Bool {
  is_at_least(bytes, at - 1, 0xc0) or is_at_least(bytes, at - 2, 0xe0)
}

spec fn is_plain_up_to(bytes: [u8], end: Int) -> Bool {
  end <= bytes.size and every at in 0..end {
    not is_odd_first_byte(bytes[at]) and is_continuation_byte(bytes, at) == is_owed(bytes, at)
  }
}

proof fn plain_is_utf8(bytes: [u8], end: Int) {
  require end >= 0, is_plain_up_to(bytes, end), not is_owed(bytes, end)
  claim is_utf8(bytes[..end])
}

// Returns the size of a start of `bytes` that's valid. It stops before a block with an error, or
// with a first byte that limits the second's range, as an emoji's does.
simd fn count_plain_bytes(bytes: [u8]) -> Size {
  claim result <= bytes.size and is_utf8(bytes[..result])

  simd512.enable()
  var at: Size = 0, owed: u64 = 0  // continuation bytes, at the start of the next block
  while at + block_size <= bytes.size {
    invariant is_plain_up_to(bytes, at)
    invariant owed < 4 and has_bit(owed, 0) == is_owed(bytes, at)
    invariant has_bit(owed, 1) == is_at_least(bytes, at - 1, 0xe0)

    inner = masks.bitmask_x64(k => chars.is_continuation_byte(bytes[at + k]))
    firsts = masks.bitmask_x64(k => bytes[at + k] >= 0xc0)
    of_three = masks.bitmask_x64(k => bytes[at + k] >= 0xe0)
    odd = masks.bitmask_x64(k => is_odd_first_byte(bytes[at + k]))
    if ((inner ^ ((firsts <<% 1) | (of_three <<% 2) | owed)) | odd) != 0 { break }
    prove every k in 0..64 {
      not has_bit(odd, k)
        and has_bit(inner, k)
          == (has_bit(firsts, k - 1) or has_bit(of_three, k - 2) or has_bit(owed, k))
    }

    prove every k in 0..64 {
      not is_odd_first_byte(bytes[at + k])
        and is_continuation_byte(bytes, at + k) == is_owed(bytes, at + k)
    }

    owed = (firsts >> 63) | (of_three >> 62)
    at += block_size
  }

  // Leave out a character that's only begun.
  end = if owed == 0 { at } else if bytes[at - 1] >= 0xc0 { at - 1 } else { at - 2 }
  proof plain_is_utf8(bytes, end)
  end
}

inline fn is_odd_first_byte(byte: u8) -> Bool {
  ((byte & 0xfe) == 0xc0) | (byte == 0xe0) | (byte == 0xed) | (byte >= 0xf0)
}
