// The stored data, and the rules that every change to it has to follow.
import server/saved_state { Tx }
import server/store
import ./access
import ./acyclic { is_acyclic }
import ./contents { Contents }
import ./design { Attribution, Designs, FileId }
import ./impact
import ./lineage
import ./quotas { guard_quotas }
import ./recordings { Recordings }
import ./terms { Sentence, Terms, Title }
import ./thanks { may_be_thanked, Thanks }

pub type Choice = List<FileId> where 1 <= it.size <= 256, "must have 1 to 256 ids"
pub data Bundle { name: Title, owner: Text, files: Choice, thanks: Thanks = [] }
pub data BundleIndexes { owner: store.Index<Text>, file: store.Index<Text> }

pub BundleIndexes is store.Indexes<Text, Bundle> {
  fn add_keys(edit self, _id: Text, bundle: Bundle) {
    claim every key: Text {
      @owner.has(key) == ((old @owner).has(key) or key == bundle.owner)
    }

    claim every key: Text {
      @file.has(key) == ((old @file).has(key) or any id in bundle.files { id == key })
    }

    @owner.add(bundle.owner)
    for id in bundle.files { @file.add(id) }
  }
}

pub type Bundles = store.Table<Text, Bundle, store.InMemory, BundleIndexes>

pub data Correction {
  member: Text,
  at: Moment,
  reason: Sentence,
  before: Attribution,
  after: Attribution,
  affected_bundles: List<Text>,  // Those that drew on the file when it was corrected.
  names_releases: Bool = false,  // If so, `State.recordings` has the list.
}

pub data CorrectionIndexes { member: store.Index<Text> }

pub CorrectionIndexes is store.Indexes<(Text, Int), Correction> {
  fn add_keys(edit self, _key: (Text, Int), correction: Correction) {
    @member.add(correction.member)
  }
}

// By the file's id, and the revision that the correction gave it. They're on disk, since each stays
// for good, and its list of bundles can be hundreds of times the size of its request.
pub type Corrections = store.Table<(Text, Int), Correction, store.OnDisk, CorrectionIndexes>

pub data Closing { member: Text, at: Moment, reason: Sentence }

// Its notice and manifest are in `State.recordings`.
pub data Release {
  name: Title,
  place: Sentence,
  owner: Text,
  at: Moment,
  files: Choice,
  originals: List<FileId>,  // The other files in its archive.
  notice_size: Size,
  closed: Closing? = none,
}

pub spec fn Release.holds(self, id: Text) -> Bool {
  (any file in @files { file == id }) or any file in @originals { file == id }
}

pub fn Release.held(self) -> List<FileId> {
  claim every id: Text {
    @holds(id) == any file in result { file == id }
  }

  @files + @originals
}

// The index by owner also adds up the size of each member's notices.
pub data ReleaseIndexes { owner: store.Index<Text> }

pub ReleaseIndexes is store.Indexes<Text, Release> {
  fn add_keys(edit self, _id: Text, release: Release) {
    @owner.add_amount(release.owner, release.notice_size)
  }
}

// They're on disk, so that however many there are, they leave memory for other changes.
pub type Releases = store.Table<Text, Release, store.OnDisk, ReleaseIndexes>

// A row for each file in a release's archive, by the file's id and the release's. It's a table of
// its own, since a proof can't tell that an index on disk misses no row.
pub type Holdings = store.Table<(Text, Text), (), store.OnDisk>

pub type State {
  pub licenses: store.Table<Text, Terms> = store.Table(),
  pub files: Designs = store.Table(),
  pub contents: Contents = Contents(),
  pub bundles: Bundles = store.Table(),
  pub corrections: Corrections = store.Table(),
  pub releases: Releases = store.Table(),
  pub holdings: Holdings = store.Table(),
  pub recordings: Recordings = Recordings(),
}

pub State is store.Tables

// The releases that this correction named, which gave the file `id` this revision.
pub fn State.affected_releases(self, id: Str, revision: Int, record: Correction) -> List<Text> {
  if record.names_releases { @recordings.affected(id, revision) } else { [] }
}

pub const database = saved_state.Database<State>.new()

pub State is saved_state.Stored {
  keeps_members = true

  // This runs after every change, whichever route made it. If a rule is broken, nothing is saved.
  // Each `proved require` also shows that no route tries to break that rule.
  fn rules(before: State, after: State, edit tx: Tx) {
    // A new table won't compile until it's listed here.
    State {
      licenses: _,
      files: _,
      contents: _,
      bundles: _,
      corrections: _,
      releases: _,
      holdings: _,
      recordings: _,
    } = after

    kept_stewardship = tx.keeps_rule(
      "only a steward can change the table of terms",
      may_change_licenses(before, after, tx),
    )
    proved require kept_stewardship

    kept_licenses = tx.keeps_rule(
      "a license is never removed, and mentions only others in the table",
      keeps_licenses(before, after),
    )
    proved require kept_licenses

    kept_uploaders = tx.keeps_rule(
      "only its uploader or a steward can change a file",
      may_change_files(before, after, tx),
    )
    proved require kept_uploaders

    kept_files =
      tx.keeps_rule("a file is never removed or replaced", replaces_no_file(before, after))
    proved require kept_files

    has_references = names_stored_rows(before, after)
    kept_references = tx.keeps_rule(
      "a file names a license in the table, and files that were stored",
      has_references,
    )
    proved require kept_references

    kept_ancestry =
      tx.keeps_rule("no file is its own ancestor", has_references and closes_no_loop(before, after))
    proved require kept_ancestry

    kept_bytes =
      tx.keeps_rule("stored bytes are never lost", after.contents.keeps_all_of(before.contents))
    proved require kept_bytes

    kept_sizes =
      tx.keeps_rule("a file's size is that of its stored bytes", has_true_sizes(before, after))
    proved require kept_sizes

    kept_substance =
      tx.keeps_rule("no file is given empty contents", adds_no_empty_content(before, after))
    proved require kept_substance

    kept_owners = tx.keeps_rule(
      "only its owner or a steward can change a bundle",
      may_change_bundles(before, after, tx),
    )
    proved require kept_owners

    kept_ownership =
      tx.keeps_rule("a bundle stays its owner's", hands_over_no_bundle(before, after))
    proved require kept_ownership

    kept_choices =
      tx.keeps_rule("a bundle names only stored files", chooses_stored_files(before, after))
    proved require kept_choices

    kept_thanks = tx.keeps_rule(
      "no new thanks pass for a credit or a heading",
      adds_plain_thanks(before, after),
    )
    proved require kept_thanks

    kept_record = tx.keeps_rule(
      "each change to an attribution is recorded",
      records_corrections(before, after, tx),
    )
    proved require kept_record

    kept_honest_record = tx.keeps_rule(
      "only a change to an attribution is recorded",
      invents_no_correction(before, after),
    )
    proved require kept_honest_record

    kept_impact = tx.keeps_rule(
      "a correction names just the bundles that it affects",
      names_affected_bundles(before, after),
    )
    proved require kept_impact

    // This is proved below, since it relies on the holdings of earlier releases.
    names_releases = names_affected_releases(before, after)
    tx.guard_rule("a correction names just the releases that it affects", names_releases)

    kept_history = tx.keeps_rule(
      "a correction is never changed or removed",
      after.corrections.all_old_rows(before.corrections, _ => false),
    )
    proved require kept_history

    kept_releasers = tx.keeps_rule(
      "a release says which member made it, and when",
      signs_new_releases(before, after, tx),
    )
    proved require kept_releasers

    kept_recording = tx.keeps_rule(
      "a release names stored files, and is saved with its recording",
      records_new_releases(before, after),
    )
    proved require kept_recording

    kept_holdings = tx.keeps_rule(
      "a release can be found from each file that it holds",
      lists_holdings(before, after),
    )
    proved require kept_holdings

    kept_releases = tx.keeps_rule(
      "a release stays its owner's, and is never changed or removed",
      keeps_releases(before, after),
    )
    proved require kept_releases

    kept_closers = tx.keeps_rule(
      "only its owner or a steward closes a release, once and in their own name",
      may_close_releases(before, after, tx),
    )
    proved require kept_closers

    kept_recordings = tx.keeps_rule(
      "what a release recorded never changes",
      after.recordings.keeps_all_of(before.recordings),
    )
    proved require kept_recordings

    // A proof doesn't know that a change begins with no new roles, so this one is only checked.
    tx.guard_rule(
      "only a steward sets a role, and never their own",
      tx.members.new_roles().all(new => access.may_set_role(tx, new.id)),
    )

    guard_quotas(before, after, edit tx)

    if not tx.skips_proof {
      proof if is_acyclic(before.files) { acyclic.stays_acyclic(before.files, after.files) }
      proved require if is_acyclic(before.files) { is_acyclic(after.files) }
      proved require if before.finds_every_release() { after.finds_every_release() }
      proved require if before.finds_every_release() { names_releases }
    }
  }
}

pub proof fn a_new_store_has_no_loop() { claim is_acyclic(State {}.files) }

spec fn State.finds_every_release(self) -> Bool { impact.finds_every_release(@holdings, @releases) }

pub proof fn a_new_store_finds_every_release() { claim State {}.finds_every_release() }

// ## Licenses

fn may_change_licenses(before: State, after: State, tx: Tx) -> Bool {
  after.licenses.all_changes(before.licenses, (_, _, _) => access.is_steward(tx))
}

fn keeps_licenses(before: State, after: State) -> Bool {
  after.licenses.all_changes(before.licenses, (_, _, row) => {
    row is some(terms) and terms.references().all(id => after.licenses.has(id))
  })
}

// ## Files

fn may_change_files(before: State, after: State, tx: Tx) -> Bool {
  after.files.all_changes(before.files, (_, old_file, new_file) => {
    match old_file {
      some(file) => access.may_change(tx, file.uploader)
      none => access.is_member(tx) and new_file?.uploader == tx.user_id
    }
  })
}

fn replaces_no_file(before: State, after: State) -> Bool {
  after.files.all_changes(before.files, (_, old_file, new_file) => {
    was = old_file else return true
    now = new_file else return false
    now.name == was.name
      and now.uploader == was.uploader
      and (was.content is none or now.content == was.content)
  })
}

fn names_stored_rows(before: State, after: State) -> Bool {
  after.files.all_new_values(
    before.files,
    file => file.attribution,
    attribution => {
      after.licenses.has(attribution.license)
        and attribution.parents().all(id => before.files.has(id))
    },
  )
}

// Nothing can name a new file yet, so only a correction could close a loop (acyclic.stet).
fn closes_no_loop(before: State, after: State) -> Bool {
  after.files.all_changes(before.files, (id, old_file, new_file) => {
    (some(was), some(now)) = (old_file, new_file) else return true
    now.attribution == was.attribution or lineage.find_loop(after.files, id) is none
  })
}

fn has_true_sizes(before: State, after: State) -> Bool {
  has_bytes = after.files.all_changes(before.files, (id, old_file, new_file) => {
    content = new_file?.content else return true
    old_file?.content is not none or after.contents.has_all_of(id, content)
  })

  has_bytes and after.contents.adds_only_for(before.contents, after.files)
}

// An older store may have empty contents, and those files can still be corrected.
fn adds_no_empty_content(before: State, after: State) -> Bool {
  after.files.all_new_values(before.files, file => file.content, content => content?.size != 0)
}

// ## Bundles

fn may_change_bundles(before: State, after: State, tx: Tx) -> Bool {
  after.bundles.all_changes(before.bundles, (_, old_bundle, new_bundle) => {
    match old_bundle {
      some(bundle) => access.may_change(tx, bundle.owner)
      none => access.is_member(tx) and new_bundle?.owner == tx.user_id
    }
  })
}

fn hands_over_no_bundle(before: State, after: State) -> Bool {
  after.bundles.all_changes(before.bundles, (_, old_bundle, new_bundle) => {
    (some(was), some(now)) = (old_bundle, new_bundle) else return true
    now.owner == was.owner
  })
}

fn chooses_stored_files(before: State, after: State) -> Bool {
  after.bundles.all_new_values(
    before.bundles,
    bundle => bundle.files,
    ids => { ids.all(id => after.files.has(id)) },
  )
}

fn adds_plain_thanks(before: State, after: State) -> Bool {
  after.bundles.all_new_values(
    before.bundles,
    bundle => bundle.thanks,
    names => { names.all(name => may_be_thanked(name)) },
  )
}

// ## Corrections

fn records_corrections(before: State, after: State, tx: Tx) -> Bool {
  after.files.all_changes(before.files, (id, old_file, new_file) => {
    (some(was), some(now)) = (old_file, new_file) else return true
    if now.attribution == was.attribution { return now.revision == was.revision }
    record = after.corrections.get((id, now.revision)) else return false
    now.revision - 1 == was.revision
      and record.member == tx.user_id
      and record.at == tx.now
      and record.before == was.attribution
      and record.after == now.attribution
  })
}

fn invents_no_correction(before: State, after: State) -> Bool {
  after.corrections.all_changes(before.corrections, ((id, revision), old_record, _) => {
    old_record is not none
      or (after.files.get(id)?.revision == revision
        and before.files.get(id) is some(was)
        and was.revision != revision)
  })
}

fn names_affected_bundles(before: State, after: State) -> Bool {
  after.corrections.all_changes(before.corrections, ((id, _), old_record, new_record) => {
    (none, some(record)) = (old_record, new_record) else return true
    record.affected_bundles == impact.bundles_drawing_on(after.files, after.bundles, id)
  })
}

fn names_affected_releases(before: State, after: State) -> Bool {
  after.corrections.all_changes(before.corrections, ((id, revision), old_record, new_record) => {
    (none, some(record)) = (old_record, new_record) else return true
    Set.of(after.affected_releases(id, revision, record))
      == Set.of(impact.releases_drawing_on(after.files, after.releases, after.holdings, id))
  })
}

// ## Releases

fn signs_new_releases(before: State, after: State, tx: Tx) -> Bool {
  after.releases.all_changes(before.releases, (_, old_release, new_release) => {
    (none, some(release)) = (old_release, new_release) else return true
    access.is_member(tx) and release.owner == tx.user_id and release.at == tx.now
  })
}

fn records_new_releases(before: State, after: State) -> Bool {
  after.releases.all_changes(before.releases, (id, old_release, new_release) => {
    (none, some(release)) = (old_release, new_release) else return true
    release.files.all(file => after.files.has(file))
      and after.recordings.has(id, release.notice_size)
  })
}

fn lists_holdings(before: State, after: State) -> Bool {
  lists_new = after.releases.all_changes(before.releases, (id, old_release, new_release) => {
    (none, some(release)) = (old_release, new_release) else return true
    release.held().all(file => after.holdings.has((file, id)))
  })

  lists_new and after.holdings.all_old_rows(before.holdings, _ => false)
}

fn keeps_releases(before: State, after: State) -> Bool {
  after.releases.all_changes(before.releases, (_, old_release, new_release) => {
    was = old_release else return true
    now = new_release else return false
    now == Release { ..was, closed: now.closed }
  })
}

fn may_close_releases(before: State, after: State, tx: Tx) -> Bool {
  after.releases.all_changes(before.releases, (_, old_release, new_release) => {
    now = new_release else return true
    if old_release?.closed is some(closing) { return now.closed == closing }
    closing = now.closed else return true
    access.may_change(tx, now.owner) and closing.member == tx.user_id and closing.at == tx.now
  })
}
