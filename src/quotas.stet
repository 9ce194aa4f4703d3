// How much may be stored. An honest request can run into these limits, so they're only checked, and
// each has a message.
import server/saved_state { Tx }
import ./state { State }
import ./terms { max_licenses }

const max_files_per_member = 10_000
const max_bytes_per_member = 16 << 30
const max_bundles_per_member = 1_000
const max_corrections_per_member = 10_000
const max_releases_per_member = 10_000

fn has_room(state: State, member: Str) -> Bool {
  notices = state.releases.sum_by(it => it.owner, member)
  state.files.sum_by(it => it.uploader, member) + notices <= max_bytes_per_member
}

pub fn guard_quotas(before: State, after: State, edit tx: Tx) {
  tx.guard_rule(
    "the table has at most 100 licenses",
    after.licenses.size() <= max_licenses,
    message: "The table of terms is full.",
  )

  tx.guard_rule(
    "a member has at most 10,000 files",
    after.files.count_by(it => it.uploader, tx.user_id) <= max_files_per_member,
    message: "You have too many files.",
  )

  // The bytes count against whoever described the file, even if a steward supplies them.
  contents_fit = after.files.all_changes(before.files, (_, _, new_file) => {
    file = new_file else return true
    has_room(after, file.uploader)
  })

  tx.guard_rule(
    "a member has at most 16 GiB",
    contents_fit,
    message: "That member has no room for more contents.",
  )

  tx.guard_rule(
    "a member has at most 1,000 bundles",
    after.bundles.count_by(it => it.owner, tx.user_id) <= max_bundles_per_member,
    message: "You have too many bundles.",
  )

  tx.guard_rule(
    "a member makes at most 10,000 corrections",
    after.corrections.count_by(it => it.member, tx.user_id) <= max_corrections_per_member,
    message: "You have made too many corrections.",
  )

  tx.guard_rule(
    "a member makes at most 10,000 releases",
    after.releases.all_new_values(
      before.releases,
      release => release.owner,
      owner => after.releases.count_by(it => it.owner, owner) <= max_releases_per_member,
    ),
    message: "You have made too many releases.",
  )

  tx.guard_rule(
    "a member's notices count against their 16 GiB",
    after.releases.all_new_values(
      before.releases,
      release => release.owner,
      owner => has_room(after, owner),
    ),
    message: "You have no room for that release's notice.",
  )
}
