// Writes the ustar archive format. An archive is a header, the contents and the padding of each
// file in turn, and then the ending.

const block_size = 512

pub const ending: [u8; 1024] = [0; 1024]

// The header of an ordinary file. Its time is zero, so the same files always make the same archive.
pub fn header(path: Str, size: Size) -> List<u8> {
  (folder, name) = match path.cut_last('/') {
    (before, some(after)) => (before, after)
    (_, none) => ("", path)
  }

  var block = List<u8>()
  add_field(edit block, name, 100)
  add_number(edit block, 0o644, 8)  // the mode
  add_number(edit block, 0, 8)      // the user
  add_number(edit block, 0, 8)      // the group
  add_number(edit block, size, 12)
  add_number(edit block, 0, 12)  // the time
  checksum_at = block.size
  block.extend("        ")        // The checksum counts its own field as spaces.
  block.push('0')                 // the type
  add_field(edit block, "", 100)  // a link's target
  add_field(edit block, "ustar", 6)
  block.extend("00")             // the version
  add_field(edit block, "", 80)  // the owner's names, and a device's numbers
  add_field(edit block, folder, 155)
  block.grow_to(block_size, 0)

  checksum = "{block.sum(byte => Int(byte)).to_radix(8, 6)}\0"
  for i, byte in checksum.bytes { block[checksum_at + i] = byte }
  block
}

// What follows contents of this size, to fill their last block.
pub fn padding(size: Size) -> List<u8> { List.filled(size.round_up(block_size) - size, u8(0)) }

// How many bytes a file of this size takes, with its header and padding.
pub fn entry_size(size: Size) -> Int { block_size + size.round_up(block_size) }

fn add_field(edit block: List<u8>, text: Str, width: Size) {
  require text.size <= width

  block.extend(text)
  block.grow_by(width - text.size, 0)
}

fn add_number(edit block: List<u8>, number: Size, width: Size) {
  add_field(edit block, "{number.to_radix(8, width - 1)}\0", width)
}
