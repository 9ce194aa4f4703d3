// Whether a release is still what's owed today.
import json { Json }
import ./manifest { Difference, Manifest, manifest_of }
import ./plan { Plan }

pub type Standing = closed | withheld | outdated | current
pub Standing is Json

pub data Checkup { standing: Standing, added: Difference, removed: Difference }

// `today` is the plan for the release's chosen files.
pub fn check_up(recorded: Manifest, today: Plan, is_closed: Bool) -> Checkup {
  owed = manifest_of(today)
  (added, removed) = (owed.without(recorded), recorded.without(owed))
  differs = not (added.is_empty() and removed.is_empty())
  Checkup { standing: standing_when(is_closed, today.is_withheld(), differs), added, removed }
}

table standing_when(is_closed: Bool, is_withheld: Bool, differs: Bool) -> Standing {
  true  | _     | _     => :closed
  false | true  | _     => :withheld
  false | false | true  => :outdated
  false | false | false => :current
}
