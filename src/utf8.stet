// Checks that bytes are UTF-8. The library's check takes half as long again on prose with a curly
// quote every few lines, since it switches between a loop for ASCII and one for the rest.
import masks
import cpu/simd512
import ./letters

const block_size = 64

fn plain_is_valid(bytes: [u8]) -> Bool { bytes.utf8() is not none }

pub fn is_valid(bytes: [u8]) -> Bool {
  tested claim same as plain_is_valid

  var checked: Size = 0
  while checked < bytes.size {
    checked += count_plain_bytes(bytes[checked..])

    // The library takes what's odd, and the end. It gets whole characters, if there are any.
    var end = min(checked + 16 * block_size, bytes.size)
    while end < bytes.size and letters.is_continuation_byte(bytes[end]) { end += 1 }
    if bytes[checked..end].utf8() is none { return false }
    checked = end
  }

  true
}

// Returns the size of a start of `bytes` that's valid. It stops before a block with an error, or
// with a first byte that limits the second's range, as an emoji's does.
simd fn count_plain_bytes(bytes: [u8]) -> Size {
  simd512.enable()
  var at: Size = 0, owed: u64 = 0  // continuation bytes, at the start of the next block
  while at + block_size <= bytes.size {
    inner = masks.bitmask_x64(k => letters.is_continuation_byte(bytes[at + k]))
    firsts = masks.bitmask_x64(k => bytes[at + k] >= 0xc0)
    of_three = masks.bitmask_x64(k => bytes[at + k] >= 0xe0)
    odd = masks.bitmask_x64(k => is_odd_first_byte(bytes[at + k]))
    if ((inner ^ ((firsts <<% 1) | (of_three <<% 2) | owed)) | odd) != 0 { break }
    owed = (firsts >> 63) | (of_three >> 62)
    at += block_size
  }

  // Leave out a character that's only begun.
  if owed == 0 { at } else if bytes[at - 1] >= 0xc0 { at - 1 } else { at - 2 }
}

inline fn is_odd_first_byte(byte: u8) -> Bool {
  ((byte & 0xfe) == 0xc0) | (byte == 0xe0) | (byte == 0xed) | (byte >= 0xf0)
}
