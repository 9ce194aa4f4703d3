// The stored data. rules.stet has the rules that every change to it has to follow.
part rules

import server/saved_state
import server/store
import ./contents { Contents }
import ./design { Attribution, Designs, FileId }
import ./one_line { Sentence, Title }
import ./recordings { Recordings }
import ./terms { Terms }
import ./thanks { Thanks }

pub type Choice = List<FileId> where 1 <= it.size <= 256, "must have 1 to 256 ids"
pub data Bundle { name: Title, owner: Text, files: Choice, thanks: Thanks = [] }
pub data BundleIndexes { owner: store.Index<Text>, file: store.Index<Text> }

pub BundleIndexes is store.Indexes<Text, Bundle> {
  fn add_keys(edit self, _id: Text, bundle: Bundle) {
    claim every key: Text {
      @owner.has(key) == ((old @owner).has(key) or key == bundle.owner)
    }

    claim every key: Text {
      @file.has(key) == ((old @file).has(key) or any id in bundle.files { id == key })
    }

    @owner.add(bundle.owner)
    for id in bundle.files { @file.add(id) }
  }
}

pub type Bundles = store.Table<Text, Bundle, store.InMemory, BundleIndexes>

pub data Correction {
  member: Text,
  at: Moment,
  reason: Sentence,
  before: Attribution,
  after: Attribution,
  affected_bundles: List<Text>,  // Those that drew on the file when it was corrected.
  names_releases: Bool = false,  // If so, `State.recordings` has the list.
}

pub data CorrectionIndexes { member: store.Index<Text> }

pub CorrectionIndexes is store.Indexes<(Text, Int), Correction> {
  fn add_keys(edit self, _key: (Text, Int), correction: Correction) {
    @member.add(correction.member)
  }
}

// By the file's id, and the revision that the correction gave it. They're on disk, since each stays
// for good, and its list of bundles can be hundreds of times the size of its request.
pub type Corrections = store.Table<(Text, Int), Correction, store.OnDisk, CorrectionIndexes>

pub data Closing { member: Text, at: Moment, reason: Sentence }

// Its notice and manifest are in `State.recordings`.
pub data Release {
  name: Title,
  place: Sentence,
  owner: Text,
  at: Moment,
  files: Choice,
  originals: List<FileId>,  // The other files in its archive.
  notice_size: Size,
  closed: Closing? = none,
}

pub spec fn Release.holds(self, id: Text) -> Bool {
  (any file in @files { file == id }) or any file in @originals { file == id }
}

pub fn Release.held(self) -> List<FileId> {
  claim every id: Text {
    @holds(id) == any file in result { file == id }
  }

  @files + @originals
}

// The index by owner also adds up the size of each member's notices.
pub data ReleaseIndexes { owner: store.Index<Text> }

pub ReleaseIndexes is store.Indexes<Text, Release> {
  fn add_keys(edit self, _id: Text, release: Release) {
    @owner.add_amount(release.owner, release.notice_size)
  }
}

// They're on disk, so that however many there are, they leave memory for other changes.
pub type Releases = store.Table<Text, Release, store.OnDisk, ReleaseIndexes>

// A row for each file in a release's archive, by the file's id and the release's. It's a table of
// its own, since a proof can't tell that an index on disk misses no row.
pub type Holdings = store.Table<(Text, Text), (), store.OnDisk>

pub type State {
  pub licenses: store.Table<Text, Terms> = store.Table(),
  pub files: Designs = store.Table(),
  pub contents: Contents = Contents(),
  pub bundles: Bundles = store.Table(),
  pub corrections: Corrections = store.Table(),
  pub releases: Releases = store.Table(),
  pub holdings: Holdings = store.Table(),
  pub recordings: Recordings = Recordings(),
}

pub State is store.Tables

// The releases that this correction named, which gave the file `id` this revision.
pub fn State.affected_releases(self, id: Str, revision: Int, record: Correction) -> List<Text> {
  if record.names_releases { @recordings.affected(id, revision) } else { [] }
}

pub const database = saved_state.Database<State>.new()
