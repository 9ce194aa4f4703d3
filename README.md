# Credits That Travel With Designs

This is an HTTP store for the design files of an open hardware collective, whose members borrow from
one another's work. It sees to it that each download gives the credits and the source files that it
owes.

Each file names its authors, its sources and a license from the collective's table of terms. A
member chooses some files as a *bundle*. The server follows their ancestry, and sends them as a tar
archive with a *notice* of the credits and conditions, and any editable originals that the terms
require. If one of those is missing, or the terms conflict, it withholds the download and shows the
chain of files that causes that. A member who publishes a download records it as a *release*, and
can then learn when it has gone out of date. *Stewards* admit the members and look after the table
of terms.

## Run it

```sh
stet build
STEWARD_NAME=sam STEWARD_PASSWORD='a long password' tmp/main
```

That makes an account for Sam, the first steward. The server listens on `HOST` and `PORT`
(127.0.0.1:8080), and keeps its data in the folder `DATA` (data).

Run the rest in another shell, with jq and curl 7.82 or later. First Sam logs in and defines two
licenses. Then Ann joins, which only makes her an applicant, and Sam admits her as a member.

```sh
url=http://127.0.0.1:8080
api() { token=$1 route=$2; shift 2; curl -s -H "Authorization: Bearer $token" "$url$route" "$@"; }

sam=$(curl -s $url/login --json '{"name":"sam","password":"a long password"}' | jq -r .token)
api $sam /licenses/BY -X PUT --json '{"title":"Attribution","requires_credit":true,
  "requires_source":false}' | jq .title
api $sam /licenses/SA -X PUT --json '{"title":"Share alike","requires_credit":true,"requires_source":true,
  "remix_under":["SA"],"conditions":["Say what you changed."]}' | jq .title

ann=$(curl -s $url/join --json '{"name":"ann","password":"another long password"}' | jq -r .token)
ann_id=$(api $sam /members | jq -r '.items[] | select(.name == "ann").id')
api $sam /members/$ann_id/role -X PUT --json '{"role":"member"}'
```

Ann adds her enclosure, and a mesh that Bo Chen made from it, but she gives the mesh the wrong
license. So a bundle of the mesh is withheld, and the last line prints why.

```sh
box=$(api $ann /files --json '{"name":"box.scad","authors":["Ann Lee"],"license":"SA",
  "sources":[],"editable":true}' | jq -r .id)
mesh=$(api $ann /files --json '{"name":"box.stl","authors":["Bo Chen","Ann Lee"],"license":"BY",
  "sources":[],"editable":false,"original":"'$box'"}' | jq -r .id)
api $ann /files/$box/content -X PUT --data-binary 'cube(20);' | jq .content.size
api $ann /files/$mesh/content -X PUT --data-binary 'solid box' | jq .content.size

kit=$(api $ann /bundles --json '{"name":"Print kit","files":["'$mesh'"],"thanks":["Eve Adler"]}' | jq -r .id)
api $ann /bundles/$kit/download | jq -r '.problems[].message'
```

```text
box.stl (BY) descends from box.scad (SA), whose license doesn't allow that one for a remix.
```

She corrects the mesh, and the reply names the bundle that this affects. It now downloads with
box.scad and a notice, which the last line prints. In yours, the files' ids take the place of `BOX`
and `MESH`.

```sh
api $ann /files/$mesh/corrections --json '{"revision":1,"reason":"The box is share alike.",
  "authors":["Bo Chen","Ann Lee"],"license":"SA","sources":[],"editable":false,"original":"'$box'"}' |
  jq .affected_bundles
api $ann /bundles/$kit/download | tar -tf -
api $ann /bundles/$kit/notice
```

```text
CREDITS
Ann Lee [1, 2]
Bo Chen [2]

THANKS
Eve Adler

WORKS
[1] box.scad, under SA
    Included as sources/BOX/box.scad
[2] box.stl, under SA
    Made from [1]
    Included as files/MESH/box.stl

SHARING CONDITIONS
SA: Share alike
    Credit the authors.
    Pass on the editable originals, of the work and of any remix.
    Share a remix only under SA.
    Say what you changed.
```

Ann publishes the kit, and records that as a release. When Sam adds a condition to its license, the
last line shows that the release is out of date, and what it lacks.

```sh
release=$(api $ann /releases --json '{"name":"Print kit","place":"Our shop page","bundle":"'$kit'"}' | jq -r .id)
api $sam /licenses/SA -X PUT --json '{"title":"Share alike","requires_credit":true,"requires_source":true,
  "remix_under":["SA"],"conditions":["Say what you changed.","Keep the logo."]}' | jq .title
api $ann /releases/$release | jq -r '.standing, .added.terms[].conditions[]'
```

```text
outdated
Keep the logo.
```

### How much memory it takes

`STET_MEMORY` sets how much memory the server may use, as in `STET_MEMORY=512M`. Without it, the
server may use all of the container's or the machine's. A request that doesn't fit gets 507. The
limits allow more than a small server can do, as these measurements show:

| Job | It fails with | It works with |
|-|-|-|
| An upload of 20 MiB | | 256M |
| An upload of 30 MiB | 256M | 512M |
| An upload of 50 MiB, which is the limit | 384M | 512M |
| Listing a release of 10,000 files, each with two long names and 64 sources | | 256M, if little else is stored |
| A report or a download for an ancestry of 10,000 files, each with 64 long names | 1G | 2G |
| Releasing that ancestry | 2G | 3G |

### If a steward's account is stolen

If a thief has used a steward's account to dismiss the others, stop the server, and start it on the
same `DATA` with a new `STEWARD_NAME` and `STEWARD_PASSWORD`. That adds a steward. The name has to
be one that no account has, since those settings never give an existing account a role or a
password. The thief could dismiss the new steward too, so choose a `HOST` and `PORT` that only you
can reach. Log in, look through `GET /members`, make applicants of the stolen account and any that
it admitted or promoted, and restore the real stewards. Then start the server as usual.

## Routes

A request sends its token as `Authorization: Bearer TOKEN`. An error has a code in `error`, and a
`message`. NOTES.md has the limits and the finer rules.

A list with `items` takes a `?limit=` of up to 200, and `?from=` with the `next` of the page before.
A page may be short or even empty, so follow `next` until it's null.

A write can be retried safely with an `Idempotency-Key` header. But a repeat of `POST /join` finds
its name taken, and one of `POST /password` finds its session ended, so both then have to log in.

### Accounts

| Route | Who | What it does |
|-|-|-|
| `POST /join`, `POST /login` | Anyone | Takes a `name` and a `password`, and returns an `id` and a `token` |
| `POST /logout` | Any account | Ends the session |
| `POST /password` | Any account | Takes the `old_password` and a `new_password` |
| `GET /members` | Stewards | Lists the accounts |
| `PUT /members/:id/role` | Stewards | Sets another account's `role` |
| `GET /healthz` | Anyone | Says whether the server is up |

**A role** is `applicant`, as a new account's is, or `member` or `steward`. A change applies at
once, even to a steward who is logged in. A steward who sets their own role gets 403.

**A change of password** ends all of the account's sessions, and returns a new `token`. A wrong old
password gets 403 `bad_password`, and a new one that joining would refuse gets 400.

### Licenses

| Route | Who | What it does |
|-|-|-|
| `GET /licenses` | Members | Returns the table of terms |
| `PUT /licenses/:id` | Stewards | Adds or replaces a license's terms |

**A license's terms** have a `title`, and these:

| Term | What it means for a bundle that holds a file under this license, or a descendant of one |
|-|-|
| `requires_credit` | The notice names that file's authors |
| `requires_source` | The bundle holds the editable original of that file, and of each descendant that it draws on |
| `remix_under` (optional) | Those descendants have to be under this license, or one in this list |
| `never_with` (optional) | Nothing in the bundle's ancestry may be under a license in this list |
| `conditions` (optional) | The notice repeats these sentences |

A `PUT` has to repeat or lift each optional term that the license has now, or it gets 400
`terms_left_out`. To lift one, send null for `remix_under`, or `[]` for the others. So an empty
`remix_under` counts as a term, and an empty `never_with` or `conditions` doesn't.

### Files and corrections

| Route | Who | What it does |
|-|-|-|
| `POST /files` | Members | Describes a file, with a `name` and an attribution |
| `PUT /files/:id/content` | Its uploader, or a steward | Supplies its contents, once |
| `GET /files`, `GET /files/:id` | Members | Returns descriptions |
| `POST /files/:id/corrections` | Its uploader, or a steward | Replaces its attribution |
| `GET /files/:id/corrections` | Members | Lists its corrections, and what each affected |
| `GET /files/:id/bundles` | Members | Lists the bundles that a correction would affect now |

**An attribution** has `authors`, a `license`, `sources` (the ids of the files that it borrows from)
and `editable`. If that's false, the file is an export, such as a mesh or a PDF, and `original` may
name the file that it was made from. A file's ancestors are its sources, its original, and all of
theirs.

**An export's editable original** is the first editable file that's reached by following `original`,
as from G-code through its mesh to the drawing. `sources` never lead to it. The exports on the way
need no contents, and are only included if they're chosen. If the way ends with no editable file,
each export on it that needs an original gets `missing_original`.

**Authors are known by name alone,** and needn't be members. "J. Smith" isn't "J Smith", and letters
that only look alike differ too, so someone who is typed both ways gets two credits until a
correction makes them agree. Two people who share a name get one credit, unless it tells them apart,
as in "Ann Lee (Leeds)". An author is only credited for those of their works whose licenses ask for
it.

**An upload's body** is the file's own bytes, up to 50 MiB. It's refused in these cases, and the
file can then still be supplied:

| The upload | It gets |
|-|-|
| Is empty | 400 `empty_upload` |
| Has a `Content-Range` | 400 `partial_upload` |
| Has a `Content-Encoding`, or is a multipart form | 415 `wrapped_upload` |
| Has a `Content-Digest` that doesn't give the body's SHA-256 as `sha-256=:BASE64:` | 400 `wrong_digest` |

Only a `Content-Digest` header is checked, and a trailer isn't. Other algorithms beside SHA-256 are
ignored. Empty contents that an earlier version stored stay as they are, and count as present.

**A correction** takes the file's current `revision`, a `reason` and a whole new attribution. If the
file has an `original`, that has to be sent again, or sent as null. It returns the
`affected_bundles` and `affected_releases`, or 409 and the `chain` if the file would be its own
ancestor.

### Bundles and downloads

| Route | Who | What it does |
|-|-|-|
| `POST /bundles` | Members | Saves a `name`, the ids of some `files`, and optionally `thanks` |
| `GET /bundles`, `GET /bundles/:id` | Members | Returns what was saved |
| `DELETE /bundles/:id` | Its owner, or a steward | Removes it |
| `GET /bundles/:id/report` | Members | Returns its `status`, `credits`, `files`, `terms`, `works` and `problems` |
| `GET /bundles/:id/notice`, `…/download` | Members | Returns the notice or the archive, or else 409 and the `problems` |
| `GET /files/:id/report`, `…/notice`, `…/download` | Members | Does the same for one file, and thanks nobody |

**A problem** has a `kind` (`remix_not_allowed`, `licenses_clash`, `missing_original` or
`missing_content`), a `message`, and `chains` that lead from a chosen file to its cause.

**A bundle's thanks** are up to 64 names of people who helped, who needn't be members. They're
returned as they were sent, or else as `[]`. Its notice lists them under `THANKS`, in the order
given and each once. Someone who is already in the credits isn't named again.

So that thanks can't pass for credits, `POST /bundles` gets 400 if a thanked name has `[` or `]`, or
is the same name as `CREDITS`, `THANKS`, `WORKS` or `SHARING CONDITIONS`, as "Sharing  conditions"
is. Bundles that were saved before that rule keep their thanks, and can be released with them.

### Releases

| Route | Who | What it does |
|-|-|-|
| `POST /releases` | Members | Records what a download holds now |
| `GET /releases/:id` | Members | Returns the release, and how it compares with today |
| `GET /releases` | Members | Lists the releases, oldest first |
| `GET /releases/:id/notice` | Members | Returns the notice as it was released |
| `GET /releases/:id/download` | Members | Returns the archive as it was released, if it's current |
| `POST /releases/:id/close` | Its owner, or a steward | Records that it was taken down or replaced |

**A new release** takes a `name`, the `place` where it's published, and either anyone's `bundle` or
some `files`. It keeps a bundle's thanks, and outlives the bundle. If the download would be
withheld, the request gets that download's 409.

**A release shows** its `id`, `name`, `place`, `owner`, `at`, `files` and `closed`, and as of today
its `standing`, `added`, `removed`, `problem_count` and `problems`. `added` is what today's report
on its chosen files has and the release lacks, and `removed` is the reverse. Each has a report's
`credits`, `works`, `files` and `terms`, with just the works and sentences that differ. The spelling
of a name, titles, order, numbering, thanks and "Made from" lines are no difference.

**Its standing** is the first of these that applies, so undoing a change makes it current again:

| Standing | When |
|-|-|
| `closed` | Its owner or a steward has closed it |
| `withheld` | Its files would be withheld today |
| `outdated` | Anything is added or removed |
| `current` | Otherwise |

Unless it's current, its download gets 409 with the standing as the `error`, and the `problems` if
that's `withheld`.

**The list** shows each release's fields up to `standing`. It can be narrowed by `?owner=`, with an
account's id, and by `?standing=`, with one of those four.

**The list compares ancestries of up to 20,000 authors' names,** counting a name once for each file
that gives it, and each file as at least two. So that's 10,000 files with one or two authors each.
An open release whose ancestry has more, or had when it was released, may be listed as `unknown`.
It's then listed with no filter, and under both `outdated` and `withheld`, but under no other.
`GET /releases/:id` and the download have no such limit, so they work out its standing if the server
has the memory and the time.

**Closing a release** takes a `reason`, and works at any size. It returns the release as the list
shows it, where `closed` now has the `member`, `at` and `reason`. Closing it again gets 409
`closed`.

## What's proved, and what's only tested

A proof covers every input, where a test only tries some. The claims that are proved are in the
files of src/ that are named below. These gaps apply throughout:
- Replies are only tested: that each has the right status, is about the bundle or release that was
  asked for, and shows what was worked out or saved.
- Whether two spellings are one name is only tested.
- The proofs assume that the store's library works as it says. They say nothing of a request that
  panics or runs out of time.

### A bundle

These claims hold for any stored files, any table of terms and any thanks. So thanks never change
who is credited, which files are included, or whether a bundle is withheld. They're in
promises.stet, notice.stet, thanks.stet, archive.stet, report.stet and downloads.stet.

| What's proved | What's only tested |
|-|-|
| The notice's credits have one line for each author who is owed credit, however distant the ancestor, and name nobody else. Each line has the numbers of just the works that owe it, and each work is listed under its number | The rest of the notice from the works on, including the sharing conditions, and that it names no author again |
| Everyone whom it thanks is named in its notice, and in the archive's copy. `THANKS` comes between the credits and the works. It lists just those who aren't in the credits, once each, in the order given and as first spelled. If there are none, there's no section | That `thanks` is checked, saved and returned as it was sent |
| Unless it's withheld, its archive has the notice, each chosen file and each required original, however many exports lie between, and lists no other file. A download that finishes has written each file's header and all of its contents | That those are written once each, in order and with nothing else, that no two have the same path, the tar format, and sending it to the client |
| Unless it's withheld, nothing in its ancestry breaks a `remix_under` or a `never_with` | That a license's `conditions` are repeated. Nothing checks that they're met |
| It's only withheld if its terms really conflict, or a required original or contents really are missing. No notice or archive is made while it's withheld, though a download that has begun runs on | |
| If it's withheld, at least one problem is listed. Each is real, and its chains go from a chosen file, by sources and originals, to the cause | A problem's message, which problems a long list keeps, that a chain is the shortest, and a report's other lists |

### A release

These claims are in standing.stet, manifest.stet, recordings.stet, new_release.stet,
release_list.stet, releases.stet, archive.stet and promises.stet.

| What's proved | What's only tested |
|-|-|
| It's current just when it's open, its files wouldn't be withheld, and it recorded the same credits, works, included files and sentences as they call for today. Then it credits each author for just the works that owe it, and includes just the files that a download would | That each work's license and the sentences, which it takes from the report, are right. When two sentences are the same. The entries of `added` and `removed`, and the list's filters and pages |
| The list only calls it current if it is | That the list calls it current whenever it is and is within the limit, its other standings there, and that the limit keeps a page small enough |
| The change that closes it doesn't trace its ancestry (`trace`), count the names in it (`count_names`), or read its notice or its lists | That nothing else in closing grows with the ancestry, so that it works at any size |
| Its archive is only made while it's current, and has the recorded files, in order and at their recorded paths | That it has the same bytes as the first download |
| `POST /releases` saves the credits and included files that the release's `files` call for at that moment. It saves a notice with those credits and its bundle's thanks, or no thanks if it has no bundle. What's saved reads back the same | That its `files` are the ones that the request or its bundle chose, and that the works and sentences are saved as the report has them |

### A change of terms

It's proved that `PUT /licenses/:id` saves each term as the request gives it, or else as it was, and
changes no other license (`save` in licenses.stet). Reading the request's JSON, and which requests
are refused, are only tested.

That route is the only one that saves terms, and `POST /releases` is the only one that makes a
release. A new one would need proofs of its own.

### Every route that saves

These rules are proved of every route, including any that's added later (rules.stet). No change
skips their proofs.
- No file is its own ancestor. A new store has no loop, and no change can add one
  (acyclic.stet). A loop that's found is a real one.
- Each change to an attribution is recorded, and no record is made up, changed or removed. The
  record names every bundle that holds the file or a descendant of it, and no other (impact.stet).
- The record also names every open release that includes the file or a descendant of it, and no
  other. Descent is as the files say then, and not as it was at the release. That the releases are
  oldest first, and each there once, is only tested.
- A release is never removed, never gets another owner, and nothing that it recorded changes. Only
  its owner or a steward closes it, once.
- A file's recorded size is that of the chunks that are stored for it. That they're the bytes which
  the client sent, and that the SHA-256 is theirs and matches any `Content-Digest`, is only tested.
- No bundle is given thanks that have a square bracket, or are the same name as one of four
  headings. That those are the notice's headings is only tested.
- Files, their contents and licenses are never removed, contents are never replaced, and no
  file is given empty ones. Whatever a file, a bundle or a license refers to is in the store.
- Only a steward changes the table of terms, and only its owner or a steward changes a file or a
  bundle. Neither ever gets another owner. Signing in and who may read are only tested.

A server that refused every change would keep those rules too, so it's the tests that show that a
valid request is accepted, and that what's saved is what it said. Nothing looks again at rows that
were saved before a rule was added.

Each change is checked against those rules once more as it's saved, and against two that aren't
proved. Those are the quotas, and that only a steward sets a role, and never their own. So a steward
is always left, given that the library refuses a change whose caller has just been dismissed, which
is only tested. Each rule has a test that breaks it on purpose (src/rules.tests and
src/quotas.tests).

## How it's tested

`stet prove --thorough` proves the claims, and `stet test --thorough --scripts` runs the tests. A
change has to pass both.

The tests in src/ cover each route, simultaneous requests, crashes, disk faults and older data. They
also compare reports, notices, corrections, releases and downloads with a slow model
(src/model.tests).

The scripts in test/ run the built server at its limits, several of them with only 256 MB. They show
that:
- The largest ancestries, bundles and uploads can be saved, reported on, corrected and downloaded.
  Python's own tar reader reads the downloads.
- A member who uses up their quotas on files, bundles and corrections doesn't stop anyone else.
- Corrections and changes of terms go through beside 10,000 releases, or one with a notice of over
  128 MiB. That they do at any size isn't proved.
- A release is listed and can be closed, however much its ancestry has grown or shrunk.

The scripts in slow/ take too long to run with the others. They make small requests between up to 40
of the largest releases, and list and close those whose names are the slowest to compare. Run each
in an empty folder with 10 GB of disk, with the built server's path in `PROGRAM` and a free port in
`PORT`.
