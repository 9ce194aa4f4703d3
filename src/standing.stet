// Whether a release is still what's owed today.
import json { Json }
import ./manifest { Difference, Manifest, manifest_of }
import ./plan { Plan }
import ./state { Choice, Release, State }

pub type Standing = closed | withheld | outdated | current
pub Standing is Json

pub data Checkup {
  recorded: Manifest,
  today: Plan,
  standing: Standing,
  added: Difference,
  removed: Difference,
}

pub spec fn is_todays(today: Plan, state: State, chosen: [Text]) -> Bool {
  today.is_for(state.files, chosen)
    and every license: Text { today.licenses.get(license) == state.licenses.row(license) }
}

pub fn plan_today(state: State, chosen: Choice) -> Plan {
  claim is_todays(result, state, chosen)

  plan.plan_for(state.files, state.licenses.all().to_map(), chosen)
}

// Compares what the stored release `id` recorded with what its files call for in this state.
pub fn check_up(state: State, id: Str, release: Release) -> Checkup {
  claim is_todays(result.today, state, release.files)
  claim every saved: Manifest {
    if state.recordings.holds_manifest(id, saved) { result.recorded == saved }
  }

  spec recorded = result.recorded
  spec today = result.today
  spec is_closed = release.closed is not none
  claim (result.standing is :closed) == is_closed
  claim (result.standing is :withheld) == (not is_closed and today.is_withheld())
  claim (result.standing is :current)
    == (not is_closed
      and not today.is_withheld()
      and recorded.is_within(manifest_of(today))
      and manifest_of(today).is_within(recorded))
  claim if result.standing is :current { recorded.honors(today) }

  compare(
    state.recordings.manifest(id),
    plan_today(state, release.files),
    release.closed is not none,
  )
}

pub fn compare(take recorded: Manifest, take today: Plan, is_closed: Bool) -> Checkup {
  owed = manifest_of(today)
  (added, removed) = (owed.without(recorded), recorded.without(owed))
  differs = not (added.is_empty() and removed.is_empty())
  standing = standing_when(is_closed, today.is_withheld(), differs)
  proof if not differs { manifest.honor_alike(recorded, owed, today) }
  Checkup { recorded, today, standing, added, removed }
}

table standing_when(is_closed: Bool, is_withheld: Bool, differs: Bool) -> Standing {
  true  | _     | _     => :closed
  false | true  | _     => :withheld
  false | false | true  => :outdated
  false | false | false => :current
}
