// The text in a field of a header, up to its padding.
pub fn text_at(block: [u8], at: Size, width: Size) -> Text {
  block[at..at + width].cut(0).0.utf8_lossy()
}

test "a header has the name, the folder, the size and a checksum" {
  block = header("files/7/box.scad", 513)
  expect block.size == 512 and text_at(block, 257, 6) == "ustar"
  expect text_at(block, 0, 100) == "box.scad" and text_at(block, 345, 155) == "files/7"
  expect text_at(block, 124, 12) == "00000001001"

  sum = block[..148].sum(byte => Int(byte)) + 8 * 32 + block[156..].sum(byte => Int(byte))
  expect text_at(block, 148, 8) == sum.to_radix(8, 6)
}

test "a name may fill its whole field" {
  block = header("é".repeat(50), 0)
  expect text_at(block, 0, 100) == "é".repeat(50) and text_at(block, 100, 8) == "0000644"
}

test "contents are padded to whole blocks" {
  expect [0, 1, 512, 513].map(size => padding(size).size) == [0, 511, 0, 511]
  expect [0, 1, 512, 513].map(size => entry_size(size)) == [512, 1024, 1024, 1536]
}
