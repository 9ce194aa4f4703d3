// The routes for the collective's table of terms.
import error
import json { Json }
import server/http { Request, Response }
import server/verbs { Verbs }
import ./access { Member, Steward }
import ./state { database }
import ./terms { LicenseId, Terms }

pub fn add_routes(edit router: http.Router<Text>) {
  router.read("GET /licenses", list)

  // allow(mass-assignment): a steward sets every one of the terms.
  router.write("PUT /licenses/:id", define)
}

data LicenseList is Json { licenses: Map<Text, Terms> }

fn list(_: Member, request: Request) -> LicenseList {
  database.read(request, state => LicenseList { licenses: state.licenses.all().to_map() })
}

fn define(steward: Steward, request: Request, id: LicenseId, terms: Terms) -> Response {
  error.check(not terms.never_with.has(id), "a license can't exclude itself", "excludes_itself")
  database.write(request, steward, (state, tx) => {
    access.check_is_steward(tx)
    state.licenses.put(id, terms)

    // A misspelled id in `never_with` would otherwise let a conflict through unnoticed.
    all_known = terms.references().all(other => state.licenses.has(other))
    error.check(
      all_known,
      "these terms mention a license that isn't in the table",
      "unknown_license",
    )
    http.json_of(200, terms)
  })
}
