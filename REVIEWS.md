# Reviews

## 2027-01-09, of d877202

One bug, which takes very large releases. I found no wrong credit, wrong download or lost data.

### Bug: after large releases, a change of terms and other small writes get 500

**Input.** On a new server, Sam, the steward, defines BY, which asks for credit only. Ann adds 10,000
editable files under BY, each with the one before as its source. File `n` has 64 authors, named
"Author n i" and padded with "x" to 200 bytes. The last file has contents, and a notice of 134 MB.
Then do this 13 times, with only one request under way at a time:

1. Ann sends `POST /releases` with the last file as its `files`, and gets 201.
2. Sam sends `PUT /licenses/BY` ten times, as `{"title":"t1","requires_credit":true,"requires_source":false}`
   with a new title each time.

**Right answer.** Each `PUT` gets 200. Rule 15 in NOTES.md says "However many releases there are, and
however large, corrections and changes of terms go through", and Ann is well within her quotas.

**What it did.** After the 13th release, the last seven `PUT`s each got 500 within a second, and none
of them was saved:

    {"error":"unsure","message":"this needs more CPU time than a request's limit of 250 ms: it may have been done, so check before you try again"}

When it strikes varies, so write after every release. In another run, one `PUT` failed after the 12th.
Two runs that only changed the terms after the last of 11 or 12 releases saw no failure.

Other writes get the same 500, where NOTES.md only has them wait, or get 503 after 30 seconds:
- With Bo's `POST /files` in step 2, six in a row failed after the 12th release, and weren't saved.
  With 3,000 files (a 40 MB notice) and 30 releases, two of his 300 failed.
- A login with the right password failed once, after 11 releases of that size.

A later try goes through. I saw no correction fail. Nor did anything fail with 40 releases whose
notices were 16 MB, with 300 of 1.7 MB, or beside 100 uploads of 50 MiB.

### For the owner to decide

I tried each of these. None breaks a written rule, but each could hurt someone.
- **A release can keep a misspelled credit and stay `current`.** Release a file by "ann lee", and
  correct her to "Ann Lee". The correction names the release, but it still downloads with "ann lee".
- **A release isn't told of every work that it credits.** Release a box made from Cy's hinge, and
  correct the box to have no sources. A later correction that gives the hinge to Di names no release,
  though the published notice credits Cy for it. The first correction did name it, and it's `outdated`.
- **Releases can't be previewed.** `GET /files/:id/bundles` is empty for a file that's only in a
  release, though a correction to it would affect that release.
- **A download that has begun runs to its end,** even if a correction withholds it meanwhile.
- **One outside work can withhold all of its remixes.** If its license asks for source and nobody has
  its editable original, a complete, editable remix of it gets 409 `missing_original`.
- **Someone who is both credited and thanked isn't under `THANKS`.** That's the open question in NOTES.md.
- **One author can get two credits,** as "山田太郎" and "山田 太郎", "O´Neil" and "O'Neil", or "Hawaiʻi"
  and "Hawai'i". And a name that's pasted with an invisible right-to-left mark gets 400 "must be one
  line of up to 200 bytes", which doesn't say what's wrong.
- **A thanked name can pass for a line of the notice.** "Ann Lee [2]", "WORKS" and "[1] x, under BY" are
  printed as given, and the first repeats a credited author.
- **A stranger can join under a name that looks like a member's,** such as "sаm" with a Cyrillic "а".
  They get no access, but a steward has only the name and the id to go by when admitting them.

### What else I tried, on the built server

- 7,200 random steps against a model of my own: files, corrections, terms, bundles with thanks,
  releases, closings and restarts. Archives, credits, thanks, standings and affected lists all agreed.
- Odd names, thanks, file names and license ids. Misspelled, repeated and null fields. Uploads that
  were cut short, wrapped, too large or spread over 200 seconds. An archive inside an archive.
- Strangers, applicants and other members on the routes that they mustn't use. Dismissing a member
  during their download, and behind their queue of large releases. README.md's way back from a thief.
- Repeats under one idempotency key, at once and across a restart. Races between two halves of a loop,
  two uploads, and a release and a correction.
- Kills during uploads and releases, which lost nothing that had been answered. A second server on the
  same data, which was refused. A damaged data file cut off the one download that needed it, and one
  that was cut short stopped the server from starting.
- A 10 GB download, and paging through 2,500 releases, 210 corrections and past a deleted bundle.

## 2027-01-09, a second review, of 0e557ba

The code is as it was for the review above, so I looked elsewhere. One more bug, which takes a very
large ancestry. I found no wrong credit, wrong download or lost data.

### Bug: one release can stop everyone's list of releases, and then can't be closed

**Input.** On a new server with 24 GB and no `STET_MEMORY`, Sam, the steward, defines BY, which asks
for credit only. Ann, Bo and Cy are members. Send one request at a time.

1. Add 19,000 editable files under BY, each with the one before as its source. Ann adds the first
   10,000, and Bo the rest. File `n` has 64 authors, named "Author n i" and padded with "x" to 200 bytes.
2. Bo and Cy each add a small editable file under BY, with one author, no sources, and contents.
3. Cy releases his file, Bo releases his as R, and Cy releases his again.
4. Bo corrects his small file to have the last of the 19,000 as its source. That gets 201, and names R.
5. Cy sends `GET /releases`. Bo, and then Sam, send `POST /releases/R/close` with `{"reason":"x"}`.

**Right answer.** The list has R as `outdated` between Cy's two `current` releases, on one page or
several. Bo's close gets 200. README.md says that following `next` lists them all, and that its owner
or a steward can close a release. Everyone is within their quotas, and the report and the download of
Bo's file both get 200.

**What it did.** The list got 507, and both closes got 413. It was the same after a restart.

    {"error":"over_memory","message":"this needs more than a request's memory limit of 2147483648 bytes: ask for less at a time"}

- Asking for less doesn't help. With `?limit=1`, the second page gets 507, so no `next` leads past R.
- `?standing=outdated` and `?standing=current` get 507 too, and that filter is how members learn what
  a change of terms has affected. So does `GET /releases/R`. The error doesn't say which release it is.
- `?owner=` with Cy's id still works, and undoing the correction mends it all.
- With `STET_MEMORY=256M`, 2,000 such files are enough, and each close gets 507. The report and the
  download then get 507 too.

Closing can also fail within one member's quota. Ann adds 10,000 such files, padded with "한" instead,
gives the last one contents, and releases it. The first is then corrected to have the one author "A".
Three of four closes got 422 `over_cpu` after 20 seconds, and the other took 16, where NOTES.md says
"a few seconds for the largest". `GET /releases` took 17 to 25 seconds. With "x", a close took 5.

### For the owner to decide

- **A copy can shed its credits.** Bo uploads the very bytes of Ann's SA file as his own, with no
  sources, under a license that asks for nothing. It downloads without her name, and nobody is told,
  though the two files have the same SHA-256.
- **An uploader can undo a steward's correction.** Sam corrects that copy to name its source, and Bo
  corrects it back. Both stay on record, but only dismissing Bo stops him.
- **An upload's `Content-Digest` is ignored.** Bytes that don't match it get 200, and can't be replaced.
- **README.md doesn't say how much memory the limits take.** It mentions a server with 256 MB, where a
  30 MiB upload gets 507. One of 50 MiB failed with 384 MB, and worked with 512 MB. With 1 GB, the
  report and the release of 10,000 files like those above both got 507.
- **A file's name can repeat its author,** as "Ann Lee hinge.scad" does twice under `WORKS`.
- **A remix that breaks one license through two sources gets one problem,** whose chain leads to the
  first of them, even if the other is nearer.

### What else I tried, on the built server

- Upgrades of data that c3cfbe0, 37baac8 and c625cab had saved, after a kill and after a clean stop.
  Files, bundles, corrections, releases, downloads, sessions and idempotency keys all came through.
  Going back to c625cab once a bundle had thanks was refused, and harmed nothing.
- 158,000 names, covering Unicode 14's printable characters with their cases and decompositions,
  against the rule in NOTES.md. Only the obsolete "ŉ" differed, which isn't taken for "ʼN".
- Sixty members, with 120,000 files in one ancestry and 60,000 bundles, all named by one correction.
  Its repeat under the same key got 409 `already_done`, as did one that named 32,000.
- 300 releases that each hold 10,000 files, with small writes between them, none of which failed.
  1,210 releases under 100 long licenses, which stayed `current` when all the terms were reordered.
- Corrections and changes of terms beside 45 large uploads and 25 stalled downloads, also with 256 MB.
  Uploads that the disk refused, and then a kill, which lost nothing that had been answered.
- `HEAD`, `Range` and conditional downloads, GNU tar on odd file names, and odd cursors and filters.
  A used key with other contents, from another member and after a dismissal. Sessions and the first
  steward's old password, after a change of password and a restart.
