// The routes for the collective's table of terms.
import error
import json { Json }
import server/http { Request, Response }
import server/verbs { Verbs }
import ./access { Member, Steward }
import ./one_line { Title }
import ./patience { patient }
import ./state { database, State }
import ./terms { Conditions, LicenseId, LicenseIds, Terms }

pub fn add_routes(edit router: http.Router<Text>) {
  router.read("GET /licenses", list)
  router.with(patient, group => group.write("PUT /licenses/:id", define))
}

data LicenseList is Json { licenses: Map<Text, Terms> }

fn list(_: Member, request: Request) -> LicenseList {
  database.read(request, state => LicenseList { licenses: state.licenses.all().to_map() })
}

// What a steward's request says. An optional term is none if it's left out.
data NewTerms {
  title: Title,
  requires_credit: Bool,
  requires_source: Bool,
  remix_under: LicenseIds??,
  never_with: LicenseIds?,
  conditions: Conditions?,
}

NewTerms is Json { null_is_none = false }

fn define(steward: Steward, request: Request, id: LicenseId, new: NewTerms) -> Response {
  excludes_itself = new.never_with is some(others) and others.has(id)
  error.check(not excludes_itself, "a license can't exclude itself", "excludes_itself")
  database.write(request, steward, (state, tx) => {
    access.check_is_steward(tx)
    terms = save(edit state, id, new)

    // A misspelled id in `never_with` would otherwise let a conflict through unnoticed.
    all_known = terms.references().all(other => state.licenses.has(other))
    error.check(
      all_known,
      "these terms mention a license that isn't in the table",
      "unknown_license",
    )
    http.json_of(200, terms)
  })
}

fn save(edit state: State, id: Str, new: NewTerms) -> Terms {
  claim if succeeds { state.licenses.row(id) == result }
  claim state.licenses.differs_only_at(old state.licenses, id)

  // Each term is what the request says, or else what it was.
  claim if succeeds and (old state).licenses.row(id) is some(was) {
    result == Terms {
      title: new.title,
      requires_credit: new.requires_credit,
      requires_source: new.requires_source,
      remix_under: new.remix_under else was.remix_under,
      never_with: new.never_with else was.never_with,
      conditions: new.conditions else was.conditions,
    }
  }

  if state.licenses.get(id) is some(was) { check_none_left_out(new, was) }

  terms = Terms {
    title: new.title,
    requires_credit: new.requires_credit,
    requires_source: new.requires_source,
    remix_under: new.remix_under else none,
    never_with: new.never_with else [],
    conditions: new.conditions else [],
  }

  state.licenses.put(id, terms)
  terms
}

type OptionalTerm = remix_under | never_with | conditions

fn check_none_left_out(new: NewTerms, was: Terms) {
  var left_out = List<OptionalTerm>()
  if new.remix_under is none and was.remix_under is not none { left_out.push(:remix_under) }
  if new.never_with is none and not was.never_with.is_empty() { left_out.push(:never_with) }
  if new.conditions is none and not was.conditions.is_empty() { left_out.push(:conditions) }

  first = left_out.first() else return
  var names: error.Sentence = "{first}"
  for term in left_out[1..] { names = "{names} and {term}" }

  fail error.bad_request(
    "the license has {names}, which you have to repeat or lift",
    "terms_left_out",
  )
}
