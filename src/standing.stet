// Whether a release is still what's owed today.
import json { Json }
import ./choices { is_todays, plan_today }
import ./lineage
import ./manifest { Difference, Manifest, manifest_of }
import ./plan { Plan }
import ./state { Release, State }

pub type Standing = closed | withheld | outdated | current
pub Standing is Json

pub data Checkup {
  recorded: Manifest,
  today: Plan,
  standing: Standing,
  added: Difference,
  removed: Difference,
}

// Compares what the stored release `id` recorded with what its files call for in this state.
pub fn check_up(state: State, id: Str, release: Release) -> Checkup {
  claim is_todays(result.today, state, release.files)
  claim every saved: Manifest {
    if state.recordings.holds_manifest(id, saved) { result.recorded == saved }
  }

  spec recorded = result.recorded
  spec today = result.today
  spec is_closed = release.closed is not none
  claim (result.standing is :closed) == is_closed
  claim (result.standing is :withheld) == (not is_closed and today.is_withheld())
  claim (result.standing is :current)
    == (not is_closed
      and not today.is_withheld()
      and recorded.is_within(manifest_of(today))
      and manifest_of(today).is_within(recorded))
  claim if result.standing is :current { recorded.honors(today) }

  compare(
    state.recordings.manifest(id),
    plan_today(state, release.files),
    release.closed is not none,
  )
}

// A list only compares ancestries that have up to this many names, by `lineage.count_names`.
pub const max_compared_names = 20_000

// No ancestry within that limit has a notice this large. A work and two credits take at most 1,222
// bytes, and a full table of terms takes under 4 MB.
const max_compared_notice = 16 << 20

// `standing` is none if the release is too large to compare. `cost` is about how many names were
// gone through to find out.
pub data Glance { standing: Standing?, cost: Int }

// Whether the release is open, and recorded just what its files call for in this state.
pub spec fn is_current(state: State, id: Text, release: Release) -> Bool {
  release.closed is none and any today: Plan {
    is_todays(today, state, release.files) and not today.is_withheld() and records(state, id, today)
  }
}

spec fn records(state: State, id: Text, today: Plan) -> Bool {
  every saved: Manifest {
    if state.recordings.holds_manifest(id, saved) {
      saved.is_within(manifest_of(today)) and manifest_of(today).is_within(saved)
    }
  }
}

// Like `check_up`, but it gives up if the ancestry has over `max_names`, or had when it was
// released. So it takes little time and memory, whatever their size.
pub fn glance_at(state: State, id: Str, release: Release, max_names: Int) -> Glance {
  claim (result.standing == :closed) == (release.closed is not none)
  claim if result.standing == :current { is_current(state, id, release) }

  if release.closed is not none { return Glance { standing: :closed, cost: 0 } }

  too_large = Glance { standing: none, cost: max_names }
  if release.notice_size > max_compared_notice { return too_large }
  names_now = lineage.count_names(state.files, release.files, max_names) else return too_large
  recorded = state.recordings.manifest(id)
  names_then = recorded.fewest_names()
  if names_then > max_names { return too_large }

  checkup = compare(recorded, plan_today(state, release.files), is_closed: false)
  prove if checkup.standing is :current { records(state, id, checkup.today) }
  Glance { standing: checkup.standing, cost: max(names_then, names_now) }
}

pub fn compare(take recorded: Manifest, take today: Plan, is_closed: Bool) -> Checkup {
  owed = manifest_of(today)
  (added, removed) = (owed.without(recorded), recorded.without(owed))
  differs = not (added.is_empty() and removed.is_empty())
  standing = standing_when(is_closed, today.is_withheld(), differs)
  proof if not differs { manifest.honor_alike(recorded, owed, today) }
  Checkup { recorded, today, standing, added, removed }
}

table standing_when(is_closed: Bool, is_withheld: Bool, differs: Bool) -> Standing {
  true  | _     | _     => :closed
  false | true  | _     => :withheld
  false | false | true  => :outdated
  false | false | false => :current
}
