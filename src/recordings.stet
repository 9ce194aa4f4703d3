// Keeps each release's notice and manifest, on disk. Either may be larger than a row can be, so
// they're in chunks.
import bytes
import server/store
import ./manifest { Manifest }

const chunk_bytes = 256 << 10

// A chunk's key is its release's id, "notice" or "manifest", and its number. The last one is the
// first that isn't full, so a chunk that's added later can't change what's read.
pub type Recordings {
  chunks: store.Table<(Text, Text, Int), List<u8>, store.OnDisk> = store.Table(),
}

pub Recordings is store.Tables

pub fn Recordings.new() -> Recordings { Recordings {} }

pub fn Recordings.add(edit self, id: Str, notice: Str, manifest: Manifest) {
  @write(id, "notice", notice)
  @write(id, "manifest", bytes.encode(manifest))
}

pub fn Recordings.notice(self, id: Str) -> Text {
  @read(id, "notice").into_text() else panic("a notice is saved as text")
}

pub fn Recordings.manifest(self, id: Str) -> Manifest {
  bytes.try_decode<Manifest>(@read(id, "manifest")) else panic("a manifest is saved whole")
}

fn Recordings.write(edit self, id: Str, part: Str, whole: [u8]) {
  for number in 0..whole.size / chunk_bytes + 1 {
    @chunks.insert((id, part, number), copy whole[number * chunk_bytes..].first_items(chunk_bytes))
  }
}

fn Recordings.read(self, id: Str, part: Str) -> List<u8> {
  var whole = List<u8>(), number = 0
  loop {
    chunk = @chunks.get((id, part, number)) else panic("a release is saved with its recording")
    whole.extend(chunk)
    if chunk.size < chunk_bytes { return whole }
    number += 1
  }
}

pub fn Recordings.keeps_all_of(self, before: Recordings) -> Bool {
  @chunks.all_old_rows(before.chunks, _ => false)
}

// Whether the release `id` has a manifest, and a notice that ends at this size.
pub fn Recordings.has(self, id: Str, notice_size: Size) -> Bool {
  last_size = @chunks.read((id, "notice", notice_size / chunk_bytes), chunk => chunk.size)
  last_size == notice_size % chunk_bytes and @chunks.has((id, "manifest", 0))
}
