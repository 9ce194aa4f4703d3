// Keeps the bytes of design files. They're in the store, on disk, so that a file's bytes and the
// row which says that it has them are saved in one change.
import server/store
import ./design { Designs }

// A file is held in memory until it has been saved, in one change.
pub const max_content_bytes = 50 << 20

// A download only holds one chunk in memory at a time.
const chunk_bytes = 256 << 10

// What a file's row says about its bytes. `sha256` is in hex.
pub data Content { size: Size, sha256: Text }

pub fn Content.chunk_count(self) -> Int { @size.ceil_div(chunk_bytes) }

// Every chunk but the last is full.
fn Content.chunk_size(self, number: Int) -> Size? {
  if 0 <= number < @chunk_count() { min(@size - number * chunk_bytes, chunk_bytes) } else { none }
}

// The chunks are keyed by their file's id and their number in it.
pub type Contents { chunks: store.Table<(Text, Int), List<u8>, store.OnDisk> = store.Table() }
pub Contents is store.Tables

pub fn Contents.new() -> Contents { Contents {} }

// Whether the chunks under `id` are these bytes, in order.
spec fn Contents.holds(self, id: Text, bytes: [u8]) -> Bool {
  every number in 0..bytes.size.ceil_div(chunk_bytes) {
    @chunks.row((id, number)) is some(chunk)
      and chunk == bytes[number * chunk_bytes..min((number + 1) * chunk_bytes, bytes.size)]
  }
}

pub fn Contents.add(edit self, id: Str, bytes: [u8]) {
  claim @holds(id, bytes)

  for number in 0..bytes.size.ceil_div(chunk_bytes) {
    @chunks.insert((id, number), copy bytes[number * chunk_bytes..].first_items(chunk_bytes))
  }
}

pub fn Contents.chunk(self, id: Str, number: Int) -> List<u8> {
  claim @chunks.row((id, number)) == result

  @chunks.get((id, number)) else panic("a file's chunks are saved with its Content")
}

pub fn Contents.keeps_all_of(self, before: Contents) -> Bool {
  @chunks.all_old_rows(before.chunks, _ => false)
}

// Whether all of a file's chunks are here, and add up to the size that its row gives.
pub fn Contents.has_all_of(self, id: Str, content: Content) -> Bool {
  for number in 0..content.chunk_count() {
    if @chunks.read((id, number), chunk => chunk.size) != content.chunk_size(number) {
      return false
    }
  }

  true
}

// Whether each chunk that was added since `before` is one that its file's row calls for.
pub fn Contents.adds_only_for(self, before: Contents, files: Designs) -> Bool {
  @chunks.all_changes(before.chunks, ((id, number), _, added) => {
    chunk = added else return true
    files.get(id)?.content is some(content) and content.chunk_size(number) == chunk.size
  })
}
