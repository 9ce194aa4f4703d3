// Whether a release is still what's owed today.
import json { Json }
import ./choices { is_todays, plan_today }
import ./manifest { Difference, Manifest, manifest_of }
import ./plan { Plan }
import ./state { Release, State }

pub type Standing = closed | withheld | outdated | current
pub Standing is Json

pub data Checkup {
  recorded: Manifest,
  today: Plan,
  standing: Standing,
  added: Difference,
  removed: Difference,
}

// Compares what the stored release `id` recorded with what its files call for in this state.
pub fn check_up(state: State, id: Str, release: Release) -> Checkup {
  claim is_todays(result.today, state, release.files)
  claim every saved: Manifest {
    if state.recordings.holds_manifest(id, saved) { result.recorded == saved }
  }

  spec recorded = result.recorded
  spec today = result.today
  spec is_closed = release.closed is not none
  claim (result.standing is :closed) == is_closed
  claim (result.standing is :withheld) == (not is_closed and today.is_withheld())
  claim (result.standing is :current)
    == (not is_closed
      and not today.is_withheld()
      and recorded.is_within(manifest_of(today))
      and manifest_of(today).is_within(recorded))
  claim if result.standing is :current { recorded.honors(today) }

  compare(
    state.recordings.manifest(id),
    plan_today(state, release.files),
    release.closed is not none,
  )
}

// Whether the release is open, and recorded just what its files call for in this state.
pub spec fn is_current(state: State, id: Text, release: Release) -> Bool {
  release.closed is none and any today: Plan {
    is_todays(today, state, release.files) and not today.is_withheld() and records(state, id, today)
  }
}

// Whether the release `id` recorded just what this plan calls for.
pub spec fn records(state: State, id: Text, today: Plan) -> Bool {
  every saved: Manifest {
    if state.recordings.holds_manifest(id, saved) {
      saved.is_within(manifest_of(today)) and manifest_of(today).is_within(saved)
    }
  }
}

pub fn compare(take recorded: Manifest, take today: Plan, is_closed: Bool) -> Checkup {
  owed = manifest_of(today)
  (added, removed) = (owed.without(recorded), recorded.without(owed))
  differs = not (added.is_empty() and removed.is_empty())
  standing = standing_when(is_closed, today.is_withheld(), differs)
  proof if not differs { manifest.honor_alike(recorded, owed, today) }
  Checkup { recorded, today, standing, added, removed }
}

table standing_when(is_closed: Bool, is_withheld: Bool, differs: Bool) -> Standing {
  true  | _     | _     => :closed
  false | true  | _     => :withheld
  false | false | true  => :outdated
  false | false | false => :current
}
