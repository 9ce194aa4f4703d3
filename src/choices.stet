// What a bundle, a download and a release each do with a choice of files.
import error
import ./plan { Plan }
import ./state { Choice, State }

pub fn check_all_stored(state: State, chosen: Choice) {
  all_stored = chosen.all(file => state.files.has(file))
  error.check(all_stored, "one of those files isn't in the store", "unknown_file")
}

pub spec fn is_todays(today: Plan, state: State, chosen: [Text]) -> Bool {
  today.is_for(state.files, chosen)
    and every license: Text { today.licenses.get(license) == state.licenses.row(license) }
}

// The chosen files have to be stored.
pub fn plan_today(state: State, chosen: [Text]) -> Plan {
  claim is_todays(result, state, chosen)

  plan.plan_for(state.files, state.licenses.all().to_map(), chosen)
}
