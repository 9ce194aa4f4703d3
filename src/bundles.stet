// The routes for saved bundles. A bundle only stores a choice of files, and whom it thanks. What
// that choice requires is worked out each time that it's asked for, so it's never out of date.
import error
import json { Json }
import server/http { Created, Reply, Request, Response }
import server/verbs { Verbs }
import ./access { Member }
import ./choices { check_all_stored }
import ./one_line { Title }
import ./paging { Listing, Wanted }
import ./state { Bundle, Choice, database }
import ./thanks { may_be_thanked, NewThanks, Thanks }

pub fn add_routes(edit router: http.Router<Text>) {
  router.read("GET /bundles", list)
  router.read("GET /bundles/:id", show)
  router.write("POST /bundles", create)
  router.write("DELETE /bundles/:id", delete)
}

data BundleView is Json { id: Text, name: Text, owner: Text, files: Choice, thanks: Thanks }

fn view(id: Str, bundle: Bundle) -> BundleView {
  BundleView {
    id,
    name: bundle.name,
    owner: bundle.owner,
    files: bundle.files,
    thanks: bundle.thanks,
  }
}

fn list(_: Member, request: Request, wanted: Wanted) -> Listing<BundleView> {
  database.read(request, state => {
    page = state.bundles.all().page(wanted.from, wanted.limit, (id, bundle) => view(id, bundle))
    Listing { items: page.items, next: page.next }
  })
}

fn show(_: Member, request: Request, id: Str) -> BundleView {
  database.read(request, state => view(id, error.found(state.bundles.get(id))))
}

data NewBundle is Json { name: Title, files: Choice, thanks: NewThanks = [] }

fn create(member: Member, request: Request, new: NewBundle) -> Response {
  database.write(request, member.caller, (state, tx) => {
    access.check_is_member(tx)
    check_all_stored(state, new.files)
    id = tx.new_id()
    bundle = Bundle { name: new.name, owner: tx.user_id, files: new.files, thanks: new.thanks }
    prove every name in new.thanks { may_be_thanked(name) }
    prove bundle.thanks.all(name => may_be_thanked(name))
    state.bundles.insert(id, bundle)
    Created(view(id, bundle)).respond()
  })
}

fn delete(member: Member, request: Request, id: Str) -> Response {
  database.write(request, member.caller, (state, tx) => {
    access.check_may_change(tx, error.found(state.bundles.get(id)).owner)
    state.bundles.remove(id)
    http.empty(204)
  })
}
