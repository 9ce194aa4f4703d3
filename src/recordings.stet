// Keeps each release's notice and manifest, and the releases that each correction named. Any of
// those may be larger than a row can be, so they're in chunks, on disk.
import bytes
import server/store
import ./manifest { Manifest }

const chunk_bytes = 256 << 10

// A chunk's key is its release's or file's id, the part that it belongs to, and its number. A part
// ends with its first chunk that isn't full, so one that's added later can't change what's read.
pub type Recordings {
  chunks: store.Table<(Text, Text, Int), List<u8>, store.OnDisk> = store.Table(),
}

pub Recordings is store.Tables

pub fn Recordings.new() -> Recordings { Recordings {} }

// Whether the chunks of this part are these bytes, in order.
spec fn Recordings.holds(self, id: Text, part: Text, whole: [u8]) -> Bool {
  every number in 0..whole.size / chunk_bytes + 1 {
    @chunks.row((id, part, number)) is some(chunk)
      and chunk == whole[number * chunk_bytes..min((number + 1) * chunk_bytes, whole.size)]
  }
}

pub spec fn Recordings.holds_notice(self, id: Text, notice: Text) -> Bool {
  @holds(id, "notice", notice)
}

pub spec fn Recordings.holds_manifest(self, id: Text, manifest: Manifest) -> Bool {
  any saved: List<u8> {
    @holds(id, "manifest", saved) and bytes.spells(saved, manifest)
  }
}

pub spec fn Recordings.holds_affected(
  self,
  file: Text,
  revision: Int,
  releases: List<Text>,
) -> Bool {
  any saved: List<u8> {
    @holds(file, affected_part(revision), saved) and bytes.spells(saved, releases)
  }
}

spec fn Recordings.extends(self, before: Recordings) -> Bool {
  every key: (Text, Text, Int) {
    before.chunks.row(key) is none or @chunks.row(key) == before.chunks.row(key)
  }
}

pub fn Recordings.add(edit self, id: Str, notice: Str, manifest: Manifest) {
  claim @holds_notice(id, notice) and @holds_manifest(id, manifest)

  @write(id, "notice", notice)
  @write(id, "manifest", bytes.encode(manifest))
}

pub fn Recordings.notice(self, id: Str) -> Text {
  claim every saved: Text {
    if @holds_notice(id, saved) { result == saved }
  }

  @read(id, "notice").into_text() else panic("a notice is saved as text")
}

pub fn Recordings.manifest(self, id: Str) -> Manifest {
  claim every saved: Manifest {
    if @holds_manifest(id, saved) { result == saved }
  }

  bytes.try_decode<Manifest>(@read(id, "manifest")) else panic("a manifest is saved whole")
}

pub fn Recordings.add_affected(edit self, file: Str, revision: Int, releases: List<Text>) {
  claim @holds_affected(file, revision, releases)

  @write(file, affected_part(revision), bytes.encode(releases))
}

pub fn Recordings.affected(self, file: Str, revision: Int) -> List<Text> {
  claim every releases: List<Text> {
    if @holds_affected(file, revision, releases) { result == releases }
  }

  saved = @read(file, affected_part(revision))
  bytes.try_decode<List<Text>>(saved) else panic("a list is saved whole")
}

fn affected_part(revision: Int) -> Text { "affected by {revision}" }

fn Recordings.write(edit self, id: Str, part: Str, whole: [u8]) {
  claim @holds(id, part, whole) and @extends(old self)

  for number in 0..whole.size / chunk_bytes + 1 {
    @chunks.insert((id, part, number), copy whole[number * chunk_bytes..].first_items(chunk_bytes))
  }
}

fn Recordings.read(self, id: Str, part: Str) -> List<u8> {
  claim every saved: List<u8> {
    if @holds(id, part, saved) { result == saved }
  }

  var whole = List<u8>(), number = 0
  loop {
    invariant every saved: List<u8> {
      if @holds(id, part, saved) {
        0 <= number <= saved.size / chunk_bytes and whole == saved[..number * chunk_bytes]
      }
    }

    chunk = @chunks.get((id, part, number)) else panic("a part is saved with its row")
    whole.extend(chunk)
    if chunk.size < chunk_bytes { return whole }
    number += 1
  }
}

pub fn Recordings.keeps_all_of(self, before: Recordings) -> Bool {
  @chunks.all_old_rows(before.chunks, _ => false)
}

// Whether the release `id` has a manifest, and a notice that ends at this size.
pub fn Recordings.has(self, id: Str, notice_size: Size) -> Bool {
  last_size = @chunks.read((id, "notice", notice_size / chunk_bytes), chunk => chunk.size)
  last_size == notice_size % chunk_bytes and @chunks.has((id, "manifest", 0))
}
