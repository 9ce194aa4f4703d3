// The routes for adding design files and looking them up.
import error
import format { Flat }
import json { Json }
import server/http { Created, Reply, Request, Response }
import server/verbs { Verbs }
import ./access { Member }
import ./design { Attribution, Design, FileName }
import ./paging { Listing, Wanted }
import ./state { database, State }

pub fn add_routes(edit router: http.Router<Text>) {
  router.read("GET /files", list)
  router.read("GET /files/:id", show)

  // allow(mass-assignment): an uploader sets the whole attribution.
  router.write("POST /files", create)
}

data FileView is Json { id: Text, name: Text, uploader: Text, attribution: Flat<Attribution> }

fn view(id: Str, file: Design) -> FileView {
  FileView { id, name: file.name, uploader: file.uploader, attribution: Flat(file.attribution) }
}

fn list(_: Member, request: Request, wanted: Wanted) -> Listing<FileView> {
  database.read(request, state => {
    page = state.files.all().page(wanted.from, wanted.limit, (id, file) => view(id, file))
    Listing { items: page.items, next: page.next }
  })
}

fn show(_: Member, request: Request, id: Str) -> FileView {
  database.read(request, state => view(id, error.found(state.files.get(id))))
}

data NewFile is Json { name: FileName, attribution: Flat<Attribution> }

fn create(member: Member, request: Request, new: NewFile) -> Response {
  database.write(request, member.caller, (state, tx) => {
    file = Design { name: new.name, uploader: tx.user_id, attribution: new.attribution.value }
    check_references(state, file.attribution)
    id = tx.new_id()
    state.files.insert(id, file)
    Created(view(id, file)).respond()
  })
}

fn check_references(state: State, attribution: Attribution) {
  has_license = state.licenses.has(attribution.license)
  error.check(has_license, "that license isn't in the collective's table", "unknown_license")

  has_parents = attribution.parents().all(id => state.files.has(id))
  error.check(has_parents, "a source or the original isn't in the store", "unknown_file")
}
