// The bytes at which UTF-8's rules change.
const limits: [u8] = [
  0x7f, 0x80, 0x8f, 0x90, 0x9f, 0xa0, 0xbf, 0xc0, 0xc1, 0xc2, 0xdf, 0xe0, 0xe1, 0xed, 0xef, 0xf0,
  0xf4, 0xf5,
]

test "any three bytes are judged as the library does, on each side of a block's end" {
  set_time_limit(120s)
  at = each(block_size - 3..=block_size)
  var bytes = List.filled(2 * block_size + each(0, 1), u8('a'))
  for first in limits {
    for second in limits {
      for third in limits {
        bytes[at..at + 3].copy_from([first, second, third])
        expect is_valid(bytes) == plain_is_valid(bytes)
      }
    }
  }
}

test "a long text is judged as the library does, whole, damaged or cut short" (
  picks: List<u8>,
  at: u16,
  byte: u8,
) {
  text = picks
    .map(
      pick => ["a", "é", "語", "’", " ", "я", "한", "🎉"][
        if pick < 250 { pick % 6 } else { pick % 8 }
      ]
    )
    .join("")
  var bytes = copy "{text}語".repeat(1 + 3000 / (text.size + 3)).bytes
  expect is_valid(bytes)
  place = at % bytes.size
  expect is_valid(bytes[..place]) == plain_is_valid(bytes[..place])
  bytes[place] = byte
  expect is_valid(bytes) == plain_is_valid(bytes)
}
