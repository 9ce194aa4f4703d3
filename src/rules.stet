// The rules that every change to the stored data has to follow. Each section begins with its rules,
// and then has the functions that test them.
part of state

import server/saved_state { Tx }
import ./access
import ./acyclic { is_acyclic }
import ./impact
import ./lineage
import ./quotas { guard_quotas }
import ./thanks { may_be_thanked }

pub State is saved_state.Stored {
  keeps_members = true

  // This runs after every change, whichever route made it. If a rule is broken, nothing is saved.
  // Each `proved require` also shows that no route tries to break that rule.
  fn rules(before: State, after: State, edit tx: Tx) {
    // A new table won't compile until it's listed here.
    State {
      licenses: _,
      files: _,
      contents: _,
      bundles: _,
      corrections: _,
      releases: _,
      holdings: _,
      recordings: _,
    } = after

    keep_license_rules(before, after, edit tx)
    keep_file_rules(before, after, edit tx)
    keep_content_rules(before, after, edit tx)
    keep_bundle_rules(before, after, edit tx)
    keep_correction_rules(before, after, edit tx)
    keep_release_rules(before, after, edit tx)

    // This is proved below, since it relies on the holdings of earlier releases.
    names_releases = names_affected_releases(before, after)
    tx.guard_rule("a correction names just the releases that it affects", names_releases)

    // A proof doesn't know that a change begins with no new roles, so this one is only checked.
    tx.guard_rule(
      "only a steward sets a role, and never their own",
      tx.members.new_roles().all(new => access.may_set_role(tx, new.id)),
    )

    guard_quotas(before, after, edit tx)

    // Every change keeps what's true of a new store. No route skips this, since package.stet
    // forbids `skip_proof`. The `if` leaves out the tests, which break rules on purpose through the
    // library's `run_rules`. `keeps_rule` makes the same exception by itself.
    if not tx.skips_proof {
      proof if is_acyclic(before.files) { acyclic.stays_acyclic(before.files, after.files) }
      proved require if is_acyclic(before.files) { is_acyclic(after.files) }
      proved require if before.finds_every_release() { after.finds_every_release() }
      proved require if before.finds_every_release() { names_releases }
    }
  }
}

pub proof fn a_new_store_has_no_loop() { claim is_acyclic(State {}.files) }

spec fn State.finds_every_release(self) -> Bool { impact.finds_every_release(@holdings, @releases) }

pub proof fn a_new_store_finds_every_release() { claim State {}.finds_every_release() }

// ## Licenses

fn keep_license_rules(before: State, after: State, edit tx: Tx) {
  by_steward = tx.keeps_rule(
    "only a steward can change the table of terms",
    may_change_licenses(before, after, tx),
  )
  proved require by_steward

  licenses_stay = tx.keeps_rule(
    "a license is never removed, and mentions only others in the table",
    keeps_licenses(before, after),
  )
  proved require licenses_stay
}

fn may_change_licenses(before: State, after: State, tx: Tx) -> Bool {
  after.licenses.all_changes(before.licenses, (_, _, _) => access.is_steward(tx))
}

fn keeps_licenses(before: State, after: State) -> Bool {
  after.licenses.all_changes(before.licenses, (_, _, row) => {
    row is some(terms) and terms.references().all(id => after.licenses.has(id))
  })
}

// ## Files

fn keep_file_rules(before: State, after: State, edit tx: Tx) {
  by_uploader_or_steward = tx.keeps_rule(
    "only its uploader or a steward can change a file",
    may_change_files(before, after, tx),
  )
  proved require by_uploader_or_steward

  files_stay = tx.keeps_rule("a file is never removed or replaced", replaces_no_file(before, after))
  proved require files_stay

  has_references = names_stored_rows(before, after)
  references_exist =
    tx.keeps_rule("a file names a license in the table, and files that were stored", has_references)
  proved require references_exist

  no_new_loop =
    tx.keeps_rule("no file is its own ancestor", has_references and closes_no_loop(before, after))
  proved require no_new_loop
}

fn may_change_files(before: State, after: State, tx: Tx) -> Bool {
  after.files.all_changes(before.files, (_, old_file, new_file) => {
    match old_file {
      some(file) => access.may_change(tx, file.uploader)
      none => access.is_member(tx) and new_file?.uploader == tx.user_id
    }
  })
}

fn replaces_no_file(before: State, after: State) -> Bool {
  after.files.all_changes(before.files, (_, old_file, new_file) => {
    was = old_file else return true
    now = new_file else return false
    now.name == was.name
      and now.uploader == was.uploader
      and (was.content is none or now.content == was.content)
  })
}

fn names_stored_rows(before: State, after: State) -> Bool {
  after.files.all_new_values(
    before.files,
    file => file.attribution,
    attribution => {
      after.licenses.has(attribution.license)
        and attribution.parents().all(id => before.files.has(id))
    },
  )
}

// Nothing can name a new file yet, so only a correction could close a loop (acyclic.stet).
fn closes_no_loop(before: State, after: State) -> Bool {
  after.files.all_changes(before.files, (id, old_file, new_file) => {
    (some(was), some(now)) = (old_file, new_file) else return true
    now.attribution == was.attribution or lineage.find_loop(after.files, id) is none
  })
}

// ## Contents

fn keep_content_rules(before: State, after: State, edit tx: Tx) {
  bytes_stay =
    tx.keeps_rule("stored bytes are never lost", after.contents.keeps_all_of(before.contents))
  proved require bytes_stay

  sizes_are_true =
    tx.keeps_rule("a file's size is that of its stored bytes", has_true_sizes(before, after))
  proved require sizes_are_true

  none_is_empty =
    tx.keeps_rule("no file is given empty contents", adds_no_empty_content(before, after))
  proved require none_is_empty
}

fn has_true_sizes(before: State, after: State) -> Bool {
  has_bytes = after.files.all_changes(before.files, (id, old_file, new_file) => {
    content = new_file?.content else return true
    old_file?.content is not none or after.contents.has_all_of(id, content)
  })

  has_bytes and after.contents.adds_only_for(before.contents, after.files)
}

// An older store may have empty contents, and those files can still be corrected.
fn adds_no_empty_content(before: State, after: State) -> Bool {
  after.files.all_new_values(before.files, file => file.content, content => content?.size != 0)
}

// ## Bundles

fn keep_bundle_rules(before: State, after: State, edit tx: Tx) {
  by_owner_or_steward = tx.keeps_rule(
    "only its owner or a steward can change a bundle",
    may_change_bundles(before, after, tx),
  )
  proved require by_owner_or_steward

  never_handed_over =
    tx.keeps_rule("a bundle stays its owner's", hands_over_no_bundle(before, after))
  proved require never_handed_over

  chosen_files_exist =
    tx.keeps_rule("a bundle names only stored files", chooses_stored_files(before, after))
  proved require chosen_files_exist

  thanks_are_plain =
    tx.keeps_rule("no new thanks pass for a credit or a heading", adds_plain_thanks(before, after))
  proved require thanks_are_plain
}

fn may_change_bundles(before: State, after: State, tx: Tx) -> Bool {
  after.bundles.all_changes(before.bundles, (_, old_bundle, new_bundle) => {
    match old_bundle {
      some(bundle) => access.may_change(tx, bundle.owner)
      none => access.is_member(tx) and new_bundle?.owner == tx.user_id
    }
  })
}

fn hands_over_no_bundle(before: State, after: State) -> Bool {
  after.bundles.all_changes(before.bundles, (_, old_bundle, new_bundle) => {
    (some(was), some(now)) = (old_bundle, new_bundle) else return true
    now.owner == was.owner
  })
}

fn chooses_stored_files(before: State, after: State) -> Bool {
  after.bundles.all_new_values(
    before.bundles,
    bundle => bundle.files,
    ids => { ids.all(id => after.files.has(id)) },
  )
}

fn adds_plain_thanks(before: State, after: State) -> Bool {
  after.bundles.all_new_values(
    before.bundles,
    bundle => bundle.thanks,
    names => { names.all(name => may_be_thanked(name)) },
  )
}

// ## Corrections

fn keep_correction_rules(before: State, after: State, edit tx: Tx) {
  each_is_recorded = tx.keeps_rule(
    "each change to an attribution is recorded",
    records_corrections(before, after, tx),
  )
  proved require each_is_recorded

  none_is_invented = tx.keeps_rule(
    "only a change to an attribution is recorded",
    invents_no_correction(before, after),
  )
  proved require none_is_invented

  bundles_are_named = tx.keeps_rule(
    "a correction names just the bundles that it affects",
    names_affected_bundles(before, after),
  )
  proved require bundles_are_named

  history_stays = tx.keeps_rule(
    "a correction is never changed or removed",
    after.corrections.all_old_rows(before.corrections, _ => false),
  )
  proved require history_stays
}

fn records_corrections(before: State, after: State, tx: Tx) -> Bool {
  after.files.all_changes(before.files, (id, old_file, new_file) => {
    (some(was), some(now)) = (old_file, new_file) else return true
    if now.attribution == was.attribution { return now.revision == was.revision }
    record = after.corrections.get((id, now.revision)) else return false
    now.revision - 1 == was.revision
      and record.member == tx.user_id
      and record.at == tx.now
      and record.before == was.attribution
      and record.after == now.attribution
  })
}

fn invents_no_correction(before: State, after: State) -> Bool {
  after.corrections.all_changes(before.corrections, ((id, revision), old_record, _) => {
    old_record is not none
      or (after.files.get(id)?.revision == revision
        and before.files.get(id) is some(was)
        and was.revision != revision)
  })
}

fn names_affected_bundles(before: State, after: State) -> Bool {
  after.corrections.all_changes(before.corrections, ((id, _), old_record, new_record) => {
    (none, some(record)) = (old_record, new_record) else return true
    record.affected_bundles == impact.bundles_drawing_on(after.files, after.bundles, id)
  })
}

fn names_affected_releases(before: State, after: State) -> Bool {
  after.corrections.all_changes(before.corrections, ((id, revision), old_record, new_record) => {
    (none, some(record)) = (old_record, new_record) else return true
    Set.of(after.affected_releases(id, revision, record))
      == Set.of(impact.releases_drawing_on(after.files, after.releases, after.holdings, id))
  })
}

// ## Releases

fn keep_release_rules(before: State, after: State, edit tx: Tx) {
  signed_by_maker = tx.keeps_rule(
    "a release says which member made it, and when",
    signs_new_releases(before, after, tx),
  )
  proved require signed_by_maker

  saved_whole = tx.keeps_rule(
    "a release names stored files, and is saved with its recording",
    records_new_releases(before, after),
  )
  proved require saved_whole

  holdings_are_listed = tx.keeps_rule(
    "a release can be found from each file that it holds",
    lists_holdings(before, after),
  )
  proved require holdings_are_listed

  releases_stay = tx.keeps_rule(
    "a release stays its owner's, and is never changed or removed",
    keeps_releases(before, after),
  )
  proved require releases_stay

  closed_by_owner_or_steward = tx.keeps_rule(
    "only its owner or a steward closes a release, once and in their own name",
    may_close_releases(before, after, tx),
  )
  proved require closed_by_owner_or_steward

  recordings_never_change = tx.keeps_rule(
    "what a release recorded never changes",
    after.recordings.keeps_all_of(before.recordings),
  )
  proved require recordings_never_change
}

fn signs_new_releases(before: State, after: State, tx: Tx) -> Bool {
  after.releases.all_changes(before.releases, (_, old_release, new_release) => {
    (none, some(release)) = (old_release, new_release) else return true
    access.is_member(tx) and release.owner == tx.user_id and release.at == tx.now
  })
}

fn records_new_releases(before: State, after: State) -> Bool {
  after.releases.all_changes(before.releases, (id, old_release, new_release) => {
    (none, some(release)) = (old_release, new_release) else return true
    release.files.all(file => after.files.has(file))
      and after.recordings.has(id, release.notice_size)
  })
}

fn lists_holdings(before: State, after: State) -> Bool {
  lists_new = after.releases.all_changes(before.releases, (id, old_release, new_release) => {
    (none, some(release)) = (old_release, new_release) else return true
    release.held().all(file => after.holdings.has((file, id)))
  })

  lists_new and after.holdings.all_old_rows(before.holdings, _ => false)
}

fn keeps_releases(before: State, after: State) -> Bool {
  after.releases.all_changes(before.releases, (_, old_release, new_release) => {
    was = old_release else return true
    now = new_release else return false
    now == Release { ..was, closed: now.closed }
  })
}

fn may_close_releases(before: State, after: State, tx: Tx) -> Bool {
  after.releases.all_changes(before.releases, (_, old_release, new_release) => {
    now = new_release else return true
    if old_release?.closed is some(closing) { return now.closed == closing }
    closing = now.closed else return true
    access.may_change(tx, now.owner) and closing.member == tx.user_id and closing.at == tx.now
  })
}
