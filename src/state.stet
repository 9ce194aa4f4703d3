// The stored data, and the rules that every change to it has to follow.
import server/saved_state { Tx }
import server/store
import ./access
import ./contents { Contents }
import ./design { Attribution, Designs, FileId }
import ./impact
import ./lineage
import ./terms { max_licenses, Sentence, Terms, Title }

pub type Choice = List<FileId> where 1 <= it.size <= 256, "must have 1 to 256 ids"
pub data Bundle { name: Title, owner: Text, files: Choice }
pub data BundleIndexes { owner: store.Index<Text>, file: store.Index<Text> }

pub BundleIndexes is store.Indexes<Text, Bundle> {
  fn add_keys(edit self, _id: Text, bundle: Bundle) {
    claim every key: Text {
      @owner.has(key) == ((old @owner).has(key) or key == bundle.owner)
    }

    claim every key: Text {
      @file.has(key) == ((old @file).has(key) or any id in bundle.files { id == key })
    }

    @owner.add(bundle.owner)
    for id in bundle.files { @file.add(id) }
  }
}

pub type Bundles = store.Table<Text, Bundle, store.InMemory, BundleIndexes>

pub data Correction {
  member: Text,
  at: Moment,
  reason: Sentence,
  before: Attribution,
  after: Attribution,
  affected_bundles: List<Text>,  // Those that drew on the file when it was corrected.
}

pub data CorrectionIndexes { member: store.Index<Text> }

pub CorrectionIndexes is store.Indexes<(Text, Int), Correction> {
  fn add_keys(edit self, _key: (Text, Int), correction: Correction) {
    @member.add(correction.member)
  }
}

// By the file's id, and the revision that the correction gave it.
pub type Corrections = store.Table<(Text, Int), Correction, store.InMemory, CorrectionIndexes>

pub type State {
  pub licenses: store.Table<Text, Terms> = store.Table(),
  pub files: Designs = store.Table(),
  pub contents: Contents = Contents(),
  pub bundles: Bundles = store.Table(),
  pub corrections: Corrections = store.Table(),
}

pub State is store.Tables

pub const database = saved_state.Database<State>.new()

pub State is saved_state.Stored {
  keeps_members = true

  // This runs after every change, whichever route made it. If a rule is broken, nothing is saved.
  fn rules(before: State, after: State, edit tx: Tx) {
    // A new table won't compile until it's listed here.
    State { licenses: _, files: _, contents: _, bundles: _, corrections: _ } = after
    guard_licenses(before, after, edit tx)
    guard_files(before, after, edit tx)
    guard_contents(before, after, edit tx)
    guard_bundles(before, after, edit tx)
    guard_corrections(before, after, edit tx)
  }
}

fn guard_licenses(before: State, after: State, edit tx: Tx) {
  licenses = after.licenses
  by_steward = licenses.all_changes(before.licenses, (_, _, _) => access.is_steward(tx))
  tx.guard_rule("only a steward can change the table of terms", by_steward)

  is_complete = licenses.all_changes(before.licenses, (_, _, row) => {
    row is some(terms) and terms.references().all(id => licenses.has(id))
  })

  tx.guard_rule("a license is never removed, and mentions only others in the table", is_complete)

  tx.guard_rule(
    "the table has at most 100 licenses",
    licenses.size() <= max_licenses,
    message: "The table of terms is full.",
  )
}

const max_files_per_member = 10_000
const max_bytes_per_member = 16 << 30

fn guard_files(before: State, after: State, edit tx: Tx) {
  files = after.files
  is_permitted = files.all_changes(before.files, (_, old_file, new_file) => {
    match old_file {
      some(file) => access.may_change(tx, file.uploader)
      none => access.is_member(tx) and new_file?.uploader == tx.user_id
    }
  })

  tx.guard_rule("only its uploader or a steward can change a file", is_permitted)

  is_lasting = files.all_changes(before.files, (_, old_file, new_file) => {
    was = old_file else return true
    now = new_file else return false
    now.name == was.name
      and now.uploader == was.uploader
      and (was.content is none or now.content == was.content)
  })

  tx.guard_rule("a file is never removed or replaced", is_lasting)

  is_complete = files.all_new_values(
    before.files,
    file => file.attribution,
    attribution => {
      after.licenses.has(attribution.license)
        and attribution.parents().all(id => before.files.has(id))
    },
  )
  tx.guard_rule("a file names a license in the table, and files that were stored", is_complete)

  // By the rule above, nothing can name a new file yet. So only a correction could close a loop.
  has_no_loop = is_complete and files.all_changes(before.files, (id, old_file, new_file) => {
    (some(was), some(now)) = (old_file, new_file) else return true
    now.attribution == was.attribution or lineage.find_loop(files, id) is none
  })

  tx.guard_rule("no file is its own ancestor", has_no_loop)

  tx.guard_rule(
    "a member has at most 10,000 files",
    files.count_by(it => it.uploader, tx.user_id) <= max_files_per_member,
    message: "You have too many files.",
  )

  // The bytes count against whoever described the file, even if a steward supplies them.
  has_room = files.all_changes(before.files, (_, _, new_file) => {
    file = new_file else return true
    files.sum_by(it => it.uploader, file.uploader) <= max_bytes_per_member
  })

  tx.guard_rule(
    "a member has at most 16 GiB",
    has_room,
    message: "That member has no room for more contents.",
  )
}

fn guard_contents(before: State, after: State, edit tx: Tx) {
  contents = after.contents
  tx.guard_rule("stored bytes are never lost", contents.keeps_all_of(before.contents))

  has_bytes = after.files.all_changes(before.files, (id, old_file, new_file) => {
    content = new_file?.content else return true
    old_file?.content is not none or contents.has_all_of(id, content)
  })

  tx.guard_rule(
    "a file's size is that of its stored bytes",
    has_bytes and contents.adds_only_for(before.contents, after.files),
  )
}

const max_bundles_per_member = 1_000

fn guard_bundles(before: State, after: State, edit tx: Tx) {
  bundles = after.bundles
  is_permitted = bundles.all_changes(before.bundles, (_, old_bundle, new_bundle) => {
    match old_bundle {
      some(bundle) => access.may_change(tx, bundle.owner)
      none => access.is_member(tx) and new_bundle?.owner == tx.user_id
    }
  })

  tx.guard_rule("only its owner or a steward can change a bundle", is_permitted)

  is_complete = bundles.all_new_values(
    before.bundles,
    bundle => bundle.files,
    ids => { ids.all(id => after.files.has(id)) },
  )
  tx.guard_rule("a bundle names only stored files", is_complete)

  tx.guard_rule(
    "a member has at most 1,000 bundles",
    bundles.count_by(it => it.owner, tx.user_id) <= max_bundles_per_member,
    message: "You have too many bundles.",
  )
}

const max_corrections_per_member = 10_000

fn guard_corrections(before: State, after: State, edit tx: Tx) {
  corrections = after.corrections
  is_recorded = after.files.all_changes(before.files, (id, old_file, new_file) => {
    (some(was), some(now)) = (old_file, new_file) else return true
    if now.attribution == was.attribution { return now.revision == was.revision }
    record = corrections.get((id, now.revision)) else return false
    now.revision - 1 == was.revision
      and record.member == tx.user_id
      and record.before == was.attribution
      and record.after == now.attribution
  })

  tx.guard_rule("each change to an attribution is recorded", is_recorded)

  is_real = corrections.all_changes(before.corrections, ((id, revision), old_record, _) => {
    old_record is not none
      or (after.files.get(id)?.revision == revision
        and before.files.get(id) is some(was)
        and was.revision != revision)
  })

  tx.guard_rule("only a change to an attribution is recorded", is_real)

  names_bundles = corrections.all_changes(before.corrections, ((id, _), old_record, new_record) => {
    (none, some(record)) = (old_record, new_record) else return true
    record.affected_bundles == impact.bundles_drawing_on(after.files, after.bundles, id)
  })

  tx.guard_rule("a correction names just the bundles that it affects", names_bundles)

  is_lasting = corrections.all_old_rows(before.corrections, _ => false)
  tx.guard_rule("a correction is never changed or removed", is_lasting)

  tx.guard_rule(
    "a member makes at most 10,000 corrections",
    corrections.count_by(it => it.member, tx.user_id) <= max_corrections_per_member,
    message: "You have made too many corrections.",
  )
}
