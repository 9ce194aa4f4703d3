# Reviews

## 2027-01-09, of d877202

One bug, which takes very large releases. I found no wrong credit, wrong download or lost data.

### Bug: after large releases, a change of terms and other small writes get 500

**Input.** On a new server, Sam, the steward, defines BY, which asks for credit only. Ann adds 10,000
editable files under BY, each with the one before as its source. File `n` has 64 authors, named
"Author n i" and padded with "x" to 200 bytes. The last file has contents, and a notice of 134 MB.
Then do this 13 times, with only one request under way at a time:

1. Ann sends `POST /releases` with the last file as its `files`, and gets 201.
2. Sam sends `PUT /licenses/BY` ten times, as `{"title":"t1","requires_credit":true,"requires_source":false}`
   with a new title each time.

**Right answer.** Each `PUT` gets 200. Rule 15 in NOTES.md says "However many releases there are, and
however large, corrections and changes of terms go through", and Ann is well within her quotas.

**What it did.** After the 13th release, the last seven `PUT`s each got 500 within a second, and none
of them was saved:

    {"error":"unsure","message":"this needs more CPU time than a request's limit of 250 ms: it may have been done, so check before you try again"}

When it strikes varies, so write after every release. In another run, one `PUT` failed after the 12th.
Two runs that only changed the terms after the last of 11 or 12 releases saw no failure.

Other writes get the same 500, where NOTES.md only has them wait, or get 503 after 30 seconds:
- With Bo's `POST /files` in step 2, six in a row failed after the 12th release, and weren't saved.
  With 3,000 files (a 40 MB notice) and 30 releases, two of his 300 failed.
- A login with the right password failed once, after 11 releases of that size.

A later try goes through. I saw no correction fail. Nor did anything fail with 40 releases whose
notices were 16 MB, with 300 of 1.7 MB, or beside 100 uploads of 50 MiB.

### For the owner to decide

I tried each of these. None breaks a written rule, but each could hurt someone.
- **A release can keep a misspelled credit and stay `current`.** Release a file by "ann lee", and
  correct her to "Ann Lee". The correction names the release, but it still downloads with "ann lee".
- **A release isn't told of every work that it credits.** Release a box made from Cy's hinge, and
  correct the box to have no sources. A later correction that gives the hinge to Di names no release,
  though the published notice credits Cy for it. The first correction did name it, and it's `outdated`.
- **Releases can't be previewed.** `GET /files/:id/bundles` is empty for a file that's only in a
  release, though a correction to it would affect that release.
- **A download that has begun runs to its end,** even if a correction withholds it meanwhile.
- **One outside work can withhold all of its remixes.** If its license asks for source and nobody has
  its editable original, a complete, editable remix of it gets 409 `missing_original`.
- **Someone who is both credited and thanked isn't under `THANKS`.** That's the open question in NOTES.md.
- **One author can get two credits,** as "山田太郎" and "山田 太郎", "O´Neil" and "O'Neil", or "Hawaiʻi"
  and "Hawai'i". And a name that's pasted with an invisible right-to-left mark gets 400 "must be one
  line of up to 200 bytes", which doesn't say what's wrong.
- **A thanked name can pass for a line of the notice.** "Ann Lee [2]", "WORKS" and "[1] x, under BY" are
  printed as given, and the first repeats a credited author.
- **A stranger can join under a name that looks like a member's,** such as "sаm" with a Cyrillic "а".
  They get no access, but a steward has only the name and the id to go by when admitting them.

### What else I tried, on the built server

- 7,200 random steps against a model of my own: files, corrections, terms, bundles with thanks,
  releases, closings and restarts. Archives, credits, thanks, standings and affected lists all agreed.
- Odd names, thanks, file names and license ids. Misspelled, repeated and null fields. Uploads that
  were cut short, wrapped, too large or spread over 200 seconds. An archive inside an archive.
- Strangers, applicants and other members on the routes that they mustn't use. Dismissing a member
  during their download, and behind their queue of large releases. README.md's way back from a thief.
- Repeats under one idempotency key, at once and across a restart. Races between two halves of a loop,
  two uploads, and a release and a correction.
- Kills during uploads and releases, which lost nothing that had been answered. A second server on the
  same data, which was refused. A damaged data file cut off the one download that needed it, and one
  that was cut short stopped the server from starting.
- A 10 GB download, and paging through 2,500 releases, 210 corrections and past a deleted bundle.
