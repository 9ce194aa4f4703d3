// Whether a release is still what's owed today.
import json { Json }
import ./manifest { Difference, Manifest, manifest_of }
import ./plan { Plan }

pub type Standing = withheld | outdated | current
pub Standing is Json

pub data Checkup { standing: Standing, added: Difference, removed: Difference }

// `today` is the plan for the release's chosen files.
pub fn check_up(recorded: Manifest, today: Plan) -> Checkup {
  owed = manifest_of(today)
  (added, removed) = (owed.without(recorded), recorded.without(owed))
  standing = standing_when(today.is_withheld(), not (added.is_empty() and removed.is_empty()))
  Checkup { standing, added, removed }
}

table standing_when(is_withheld: Bool, differs: Bool) -> Standing {
  true  | _     => :withheld
  false | true  => :outdated
  false | false => :current
}
