# Credits That Travel With Designs

An HTTP store for an open hardware collective's design files. Each file names its authors, its
sources and a license from the collective's table of terms. The server follows that ancestry, and
sends each download as a tar archive with a notice and the editable originals that it requires. If
one of those is missing, or the terms conflict, it withholds the download and shows the chain of
files that causes that. A member who publishes a download records it as a release, and can then learn
when it has gone out of date.

## Run it

    stet build
    STEWARD_NAME=sam STEWARD_PASSWORD='a long password' tmp/main

That makes the first steward's account. The server listens on `HOST` and `PORT` (127.0.0.1:8080),
and keeps its data in the folder `DATA` (data). In another shell, with curl and jq:

```sh
url=http://127.0.0.1:8080
token=$(curl -s $url/login --json '{"name":"sam","password":"a long password"}' | jq -r .token)
api() { route=$1; shift; curl -s -H "Authorization: Bearer $token" "$url$route" "$@"; }

# Define two licenses.
api /licenses/BY -X PUT --json '{"title":"Attribution","requires_credit":true,"requires_source":false}'
api /licenses/SA -X PUT --json '{"title":"Share alike","requires_credit":true,"requires_source":true,
  "remix_under":["SA"],"conditions":["Say what you changed."]}'

# Add Ann's enclosure, and a mesh that Bo made from it under the wrong license.
box=$(api /files --json '{"name":"box.scad","authors":["Ann Lee"],"license":"SA",
  "sources":[],"editable":true}' | jq -r .id)
mesh=$(api /files --json '{"name":"box.stl","authors":["Bo Chen","Ann Lee"],"license":"BY",
  "sources":[],"editable":false,"original":"'$box'"}' | jq -r .id)
api /files/$box/content -X PUT --data-binary 'cube(20);'
api /files/$mesh/content -X PUT --data-binary 'solid box'

# A bundle of the mesh is withheld, and this shows why.
kit=$(api /bundles --json '{"name":"Print kit","files":["'$mesh'"],"thanks":["Eve Adler"]}' | jq -r .id)
api /bundles/$kit/download | jq .problems

# Correct it. The reply names the bundle, which now downloads with its notice and box.scad.
api /files/$mesh/corrections --json '{"revision":1,"reason":"The box is share alike.",
  "authors":["Bo Chen","Ann Lee"],"license":"SA","sources":[],"editable":false,"original":"'$box'"}' |
  jq .affected_bundles
api /bundles/$kit/notice
api /bundles/$kit/download | tar t

# Record that it's published. After another correction or a change of terms, see what it lacks.
release=$(api /releases --json '{"name":"Print kit","place":"Our shop page","bundle":"'$kit'"}' | jq -r .id)
api /licenses/SA -X PUT --json '{"title":"Share alike","requires_credit":true,"requires_source":true,
  "remix_under":["SA"],"conditions":["Say what you changed.","Keep the logo."]}'
api /releases/$release | jq '.standing, .added.terms'
```

**If a thief has dismissed the other stewards,** stop the server, and start it on the same `DATA`
with a new `STEWARD_NAME` and `STEWARD_PASSWORD`. That adds a steward. The name has to be one that
no account has, since those settings never give an existing account a role or a password. The thief
could dismiss the new steward too, so choose a `HOST` and `PORT` that only you can reach. Log in,
look through `GET /members`, make applicants of the stolen account and any that it admitted or
promoted, and restore the real stewards. Then start the server as usual.

## Routes

| Route | Who | What it does |
|-|-|-|
| `POST /join`, `POST /login` | Anyone | Takes a `name` and a `password`, and returns an `id` and a `token` |
| `POST /logout` | Any account | Ends the session |
| `POST /password` | Any account | Takes the `old_password` and a `new_password`. Ends all of the account's sessions, and returns a new `token`. A wrong old password gets 403 `bad_password`, and a new one that joining would refuse gets 400 |
| `GET /members` | Stewards | Lists the accounts |
| `PUT /members/:id/role` | Stewards | Sets another account's `role` to `applicant`, as a new account is, or `member` or `steward`. That applies at once, even to a steward who is logged in. Setting their own gets 403 |
| `GET /licenses` | Members | Returns the table of terms |
| `PUT /licenses/:id` | Stewards | Adds or replaces a license's terms. Each term that it has now has to be sent again, or lifted |
| `POST /files` | Members | Describes a file, with a `name` and an attribution |
| `PUT /files/:id/content` | Its uploader, or a steward | Supplies its contents, once, of up to 50 MiB. The body is the file's own bytes, so a `Content-Range`, a `Content-Encoding` or a multipart form is refused. An empty body gets 400 `empty_upload`, and the file can still be supplied later. So it can after 400 `wrong_digest`, which an upload gets if it has a `Content-Digest` that doesn't give the body's SHA-256 as `sha-256=:BASE64:`. Other algorithms beside that are ignored. Only a header is checked, and a digest that's sent as a trailer isn't. Empty contents that an earlier version stored stay as they are, and count as present |
| `GET /files`, `GET /files/:id` | Members | Returns descriptions |
| `POST /files/:id/corrections` | Its uploader, or a steward | Takes the file's current `revision`, a `reason` and a whole new attribution. If the file has an `original`, that has to be sent again, or sent as null. Returns the `affected_bundles` and `affected_releases`, or 409 and the `chain` if the file would be its own ancestor |
| `GET /files/:id/corrections` | Members | Lists its corrections, each with the bundles and releases that it affected |
| `GET /files/:id/bundles` | Members | Lists the bundles that a correction would affect now |
| `POST /bundles` | Members | Saves a `name`, the ids of some `files`, and optionally `thanks`, a list of up to 64 names |
| `GET /bundles`, `GET /bundles/:id` | Members | Returns what was saved, with `thanks` as it was sent, or else `[]`. A page of large bundles may be short, so follow `next` until it's null |
| `DELETE /bundles/:id` | Its owner, or a steward | Removes it |
| `GET /bundles/:id/report` | Members | Returns its `status`, `credits`, `files`, `terms`, `works` and `problems` |
| `GET /bundles/:id/notice`, `…/download` | Members | Returns the notice or the archive, or else 409 and the `problems` |
| `GET /files/:id/report`, `…/notice`, `…/download` | Members | The same, for a bundle of that one file that thanks nobody |
| `POST /releases` | Members | Takes a `name`, the `place` where it's published, and either anyone's `bundle` or some `files`. Records what their download holds now, including a bundle's thanks, and returns the release, or else that download's 409 |
| `GET /releases/:id` | Members | Returns its `id`, `name`, `place`, `owner`, `at`, `files` and `closed`, and as of today its `standing`, `added`, `removed`, `problem_count` and `problems` |
| `GET /releases` | Members | Lists them up to `standing`, oldest first. `?owner=` (an account's id) and `?standing=` (any but `unknown`) narrow it. A page may be short or even empty, so follow `next` until it's null |
| `GET /releases/:id/notice` | Members | Returns the notice as it was released |
| `GET /releases/:id/download` | Members | Returns the archive as it was released, if it's current. Otherwise it gets 409, with the standing as its `error`, and the `problems` if that's `withheld` |
| `POST /releases/:id/close` | Its owner, or a steward | Takes a `reason`, once the release is taken down or replaced. Returns it as the list shows it, where `closed` now has the `member`, `at` and `reason`. Closing it again gets 409 `closed` |
| `GET /healthz` | Anyone | Says whether the server is up |

A list with `items` takes `?limit=`, and `?from=` with the `next` of the page before. An error has a
code in `error`, and a `message`. A write can be retried safely with an `Idempotency-Key` header,
though a repeat of `POST /join` finds its name taken, and one of `POST /password` finds its session
ended. Both then have to log in.

**An attribution** has `authors`, a `license`, `sources` (the ids of the files that it borrows from)
and `editable`. If that's false, the file is an export, such as a mesh or a PDF, and `original` may
name the file that it was made from. A file's ancestors are its sources, its original, and all of
theirs.

**An export's editable original** is the first editable file that's reached by following `original`,
as from G-code through its mesh to the drawing. `sources` never lead to it. The exports on the way
need no contents, and are only included if they're chosen. If the way ends with no editable file,
each export on it that needs an original gets `missing_original`.

**Authors are known by name alone.** "J. Smith" isn't "J Smith", and letters that only look alike
differ too, so someone who is typed both ways gets two credits until a correction makes them agree.
Two people who share a name get one credit, unless it tells them apart, as in "Ann Lee (Leeds)".

**A bundle's thanks** are for people who helped, who needn't be members. Its notice lists them under
`THANKS`, between the credits and the works, in the order given and each once. Someone who is already
in the credits isn't named again. So that thanks can't pass for credits, `POST /bundles` gets 400 if
a thanked name has `[` or `]`, or is the same name as `CREDITS`, `THANKS`, `WORKS` or
`SHARING CONDITIONS`, as "Sharing  conditions" is. Bundles that were saved before that rule keep
their thanks, and can be released with them.

**A license's terms** have a `title`, and these:

| Term | What it means for a bundle that holds a file under this license, or a descendant of one |
|-|-|
| `requires_credit` | The notice names that file's authors |
| `requires_source` | The bundle holds the editable original of that file, and of each descendant that it draws on |
| `remix_under` (optional) | Those descendants have to be under this license, or one in this list |
| `never_with` (optional) | Nothing in the bundle's ancestry may be under a license in this list |
| `conditions` (optional) | The notice repeats these sentences |

A license has `remix_under` unless it's null, so an empty list counts, and has `never_with` or
`conditions` unless that list is empty. A `PUT` that leaves out one that it has gets 400
`terms_left_out`. To lift a term, send null for `remix_under`, or `[]` for the others.

**A problem** has a `kind` (`remix_not_allowed`, `licenses_clash`, `missing_original` or
`missing_content`), a `message`, and `chains` that lead from a chosen file to its cause.

**A release** outlives its bundle, and is never changed or removed. `added` is what today's report on
its chosen files has and the release lacks, and `removed` is the reverse. Each has a report's
`credits`, `works`, `files` and `terms`, with just the works and sentences that differ. The spelling
of a name, titles, order, numbering, thanks and "Made from" lines are no difference. Its standing is
the first of these that applies, so undoing a change makes it current again:

| Standing | When |
|-|-|
| `closed` | Its owner or a steward has closed it |
| `withheld` | Its files would be withheld today |
| `outdated` | Anything is added or removed |
| `current` | Otherwise |

**The list compares ancestries of up to 20,000 authors' names,** counting a name once for each file
that gives it, and each file as at least two. So that's 10,000 files with one or two authors each.
An open release whose ancestry has more, or had when it was released, may be listed as `unknown`.
It's then listed with no filter, and under both `outdated` and `withheld`, but under no other.
`GET /releases/:id` and the download have no such limit, so they work out its standing if the server
has the memory and the time. A release of any size can be closed.

## What's proved, and what's only tested

These gaps apply throughout:
- Replies are only tested: that each has the right status, is about the bundle or release that was
  asked for, and shows what was worked out or saved.
- Whether two spellings are one name is only tested.
- The proofs assume that the store's library works as it says. They say nothing of a request that
  panics or runs out of time.

**Proved of a bundle** (src/promises.stet, and the claims in src/notice.stet, src/thanks.stet,
src/archive.stet, src/report.stet and src/downloads.stet). These hold for any stored files, any table
of terms and any thanks. So thanks never change who is credited, which files are included, or whether
a bundle is withheld.

| What's proved | What's only tested |
|-|-|
| The notice's credits have one line for each author who is owed credit, however distant the ancestor, and name nobody else. Each line has the numbers of just the works that owe it, and each work is listed under its number | The rest of the notice from the works on, including the sharing conditions, and that it names no author again |
| Everyone whom it thanks is named in its notice, and in the archive's copy. `THANKS` comes between the credits and the works. It lists just those who aren't in the credits, once each, in the order given and as first spelled. If there are none, there's no section | That `thanks` is checked, saved and returned as it was sent |
| Unless it's withheld, its archive has the notice, each chosen file and each required original, however many exports lie between, and lists no other file. A download that finishes has written each file's header and all of its contents | That those are written once each, in order and with nothing else, that no two have the same path, the tar format, and sending it to the client |
| Unless it's withheld, nothing in its ancestry breaks a `remix_under` or a `never_with` | That a license's `conditions` are repeated. Nothing checks that they're met |
| It's only withheld if its terms really conflict, or a required original or contents really are missing. No notice or archive is made while it's withheld, though a download that has begun runs on | |
| If it's withheld, at least one problem is listed. Each is real, and its chains go from a chosen file, by sources and originals, to the cause | A problem's message, which problems a long list keeps, that a chain is the shortest, and a report's other lists |

**Proved of a release** (src/standing.stet, src/manifest.stet, src/recordings.stet, and the claims in
src/releases.stet, src/archive.stet and src/promises.stet):

| What's proved | What's only tested |
|-|-|
| It's current just when it's open, its files wouldn't be withheld, and it recorded the same credits, works, included files and sentences as they call for today. Then it credits each author for just the works that owe it, and includes just the files that a download would | That each work's license and the sentences, which it takes from the report, are right. When two sentences are the same. The entries of `added` and `removed`, and the list's filters and pages |
| The list only calls it current if it is | That the list calls it current whenever it is and is within the limit, its other standings there, and that the limit keeps a page small enough |
| The handler that closes it follows no ancestry, and reads neither its notice nor its lists | That closing then works at any size |
| Its archive is only made while it's current, and has the recorded files, in order and at their recorded paths | That it has the same bytes as the first download |
| `POST /releases` saves the credits and included files that the release's `files` call for at that moment. It saves a notice with those credits and its bundle's thanks, or no thanks if it has no bundle. What's saved reads back the same | That its `files` are the ones that the request or its bundle chose, and that the works and sentences are saved as the report has them |

**Proved of `PUT /licenses/:id`** (`save` in src/licenses.stet): each term is saved as the request
gives it, or else as it was, and no other license changes. Reading the request's JSON, and which
requests are refused, are only tested.

Those two routes are the only ones that make a release or save terms. A new one would need proofs of
its own.

**Proved of every route that saves,** including any that's added later (`State.rules` in
src/rules.stet). No change skips these proofs.
- No file is its own ancestor. A new store has no loop, and no change can add one
  (src/acyclic.stet). A loop that's found is a real one.
- Each change to an attribution is recorded, and no record is made up, changed or removed. The
  record names every bundle that holds the file or a descendant of it, and no other (src/impact.stet).
- The record also names every open release that includes the file or a descendant of it, and no
  other. Descent is as the files say then, and not as it was at the release. That the releases are
  oldest first, and each there once, is only tested.
- A release is never removed, never gets another owner, and nothing that it recorded changes. Only
  its owner or a steward closes it, once.
- A file's recorded size is that of the chunks that are stored for it. That they're the bytes which
  the client sent, and that the SHA-256 is theirs and matches any `Content-Digest`, is only tested.
- No bundle is given thanks that have a square bracket, or are the same name as one of four headings.
  That those are the notice's headings is only tested.
- Files, their contents and licenses are never removed, contents are never replaced, and no
  file is given empty ones. Whatever a file, a bundle or a license refers to is in the store.
- Only a steward changes the table of terms, and only its owner or a steward changes a file or a
  bundle. Neither ever gets another owner. Signing in and who may read are only tested.

A server that refused every change would keep those rules too, so it's the tests that show that a
valid request is accepted, and that what's saved is what it said. Nothing looks again at rows that
were saved before a rule was added.

**Checked as each change is saved:** the rules above once more, and two that aren't proved. Those are
the quotas, and that only a steward sets a role, and never their own. So a steward is always left,
given that the library refuses a change whose caller has just been dismissed, which is only tested.
Each rule has a test that breaks it on purpose (src/rules.tests).

**Tested:** reports, notices, corrections, releases and the running server's downloads are compared with a
slow model (src/model.tests). Other tests cover each route, simultaneous requests, crashes and disk
faults. test/largest.py runs the built server with an ancestry of 10,000 files, each with 64 authors
and 64 sources, with 1,000 bundles that each thank 64 people, and with a run of 9,999 exports, and
reads their downloads with Python's tar reader.
test/quotas.py has a member use up the quotas on files, bundles and corrections with small requests,
on a server with 256 MB. test/most_releases.py does that with 10,000 releases of 256 files each, and
test/largest_release.py releases 10,000 files by 640,000 authors, whose notice is over 128 MiB. Both
then make corrections and change the terms. That those go through at any size isn't proved.
test/grown_release.py and test/every_size.py list and close releases that have grown or shrunk, also
with 256 MB, and test/largest_compared.py lists the largest that's still compared. A server with
256 MB has just enough to compare 10,000 files with two long names and 64 sources each, if it stores
little else.

The scripts in slow/ aren't in the gate. Run each in an empty folder, with the built server's path in
`PROGRAM` and a free `PORT`. One lists and closes the largest releases with Korean names. The other two
make small requests of every kind between up to 40 of the largest releases, and need 10 GB of disk.
