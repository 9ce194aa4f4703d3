// The routes for adding design files and looking them up.
import codec
import error
import format { Flat }
import json { Json }
import sha256
import server/http { Created, Reply, Request, Response }
import server/verbs { Verbs }
import ./access { Member }
import ./contents { Content, max_content_bytes }
import ./design { Attribution, Design }
import ./one_line { FileName }
import ./paging { Listing, Wanted }
import ./state { database, State }

pub fn add_routes(edit router: http.Router<Text>) {
  router.read("GET /files", list)
  router.read("GET /files/:id", show)

  // allow(mass-assignment): an uploader sets the whole attribution.
  router.write("POST /files", create)

  router.with(http.Options { max_body: max_content_bytes, memory: 1 << 30 }, group => {
    group.write("PUT /files/:id/content", upload)
  })
}

data ContentView is Json { size: Int, sha256: Text }

data FileView {
  id: Text,
  name: Text,
  uploader: Text,
  attribution: Flat<Attribution>,
  revision: Int,
  content: ContentView?,
}

FileView is Json { writes_null = true }

fn view(id: Str, file: Design) -> FileView {
  content = file.content.map(stored => ContentView { size: stored.size, sha256: stored.sha256 })
  FileView {
    id,
    name: file.name,
    uploader: file.uploader,
    attribution: Flat(file.attribution),
    revision: file.revision,
    content,
  }
}

fn list(_: Member, request: Request, wanted: Wanted) -> Listing<FileView> {
  database.read(request, state => {
    page = state.files.all().page(wanted.from, wanted.limit, (id, file) => view(id, file))
    Listing { items: page.items, next: page.next }
  })
}

fn show(_: Member, request: Request, id: Str) -> FileView {
  database.read(request, state => view(id, error.found(state.files.get(id))))
}

data NewFile is Json { name: FileName, attribution: Flat<Attribution> }

fn create(member: Member, request: Request, new: NewFile) -> Response {
  database.write(request, member.caller, (state, tx) => {
    access.check_is_member(tx)
    file = Design { name: new.name, uploader: tx.user_id, attribution: new.attribution.value }
    check_references(state, file.attribution)
    id = tx.new_id()
    state.files.insert(id, file)
    Created(view(id, file)).respond()
  })
}

pub fn check_references(state: State, attribution: Attribution) {
  has_license = state.licenses.has(attribution.license)
  error.check(has_license, "that license isn't in the collective's table", "unknown_license")

  has_parents = attribution.parents().all(id => state.files.has(id))
  error.check(has_parents, "a source or the original isn't in the store", "unknown_file")
}

// Contents never change, so part of a file, or a wrapper around it, mustn't be taken for the file.
fn check_is_plain_file(request: Request) {
  is_whole = request.header("content-range") is none
  error.check(is_whole, "send the whole file in one request", "partial_upload")

  coding = request.header("content-encoding") else "identity"
  if not coding.equals_no_case_ascii("identity") or request.media_type() == "multipart/form-data" {
    fail error.new(415, "send the file's own bytes, with no form or encoding", "wrapped_upload")
  }
}

// Contents never change, so bytes that were damaged on the way mustn't be stored. `hash` is the
// body's SHA-256. If the header gives two, the body has to match both.
fn check_digest(request: Request, hash: [u8]) {
  header = request.header_bytes("content-digest") else return
  given = header.split(',').map(it => it.trim()).filter(it => it.cut('=').0 == "sha-256")
  error.check(
    not given.is_empty() and given.all(it => it == "sha-256=:{codec.base64(hash)}:"),
    "Content-Digest has to give the body's SHA-256, as sha-256=:BASE64:",
    "wrong_digest",
  )
}

fn upload(member: Member, request: Request, id: Str, body: http.Body) -> Response {
  error.check(not body.bytes.is_empty(), "the body is empty, so send the file", "empty_upload")
  check_is_plain_file(request)
  hash = sha256.sha256(body.bytes)  // Other writers would wait for this inside the change.
  check_digest(request, hash)
  database.write(request, member.caller, (state, tx) => {
    var file = error.found(state.files.get(id))
    access.check_may_change(tx, file.uploader)
    if file.content is not none {
      fail error.conflict("contents never change, so add a new file instead", code: "has_content")
    }

    file.content = Content { size: body.bytes.size, sha256: codec.hex(hash) }
    state.files.put(id, file)
    state.contents.add(id, body.bytes)
    http.json_of(200, view(id, file))
  })
}
