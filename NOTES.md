# Notes

## Rules that must always hold
1. Every author who is owed credit appears exactly once in a bundle's notice.
2. Everyone whom a bundle thanks is named in its notice, and thanks never change who is credited,
   which files are included, or whether it's withheld.
3. Nobody gets a bundle whose terms conflict under the collective's table, or that lacks a required
   source file, however many exports lie between.
4. No file can become its own ancestor.
5. A correction names every bundle and every release that it affects, and stays on record.
6. No file is taken down, and its contents never change. Contents that don't match their
   `Content-Digest` header are never stored.
7. A file, a bundle or a release stays its owner's, and only they or a steward can correct, delete
   or close it.
8. Only a steward changes the table of terms, and no term is lifted unless their request says so.
9. Only admitted members read or download. Anyone can make an account, but nothing is public.
10. No change of roles leaves the collective without a steward.
11. A release is called current, listed as current, or downloads, only if its credits, included
    files and conditions are exactly those owed today.
12. A release is never removed, what it recorded never changes, and it's closed at most once.
13. However many releases there are, and however large they were or have become, they don't stop a
    correction, a change of terms, a small write, the list of releases or their own closing.

## Other rules

### Accounts
- Nobody resets another's password. If a thief has changed one, a steward can make that account an
  applicant and admit a new one.
- A member who is made an applicant again keeps their name, credits, files, bundles and releases,
  which only stewards can then change or close. A download of theirs that's under way is cut off
  within 30 seconds.

### Licenses
- A license's id begins with a letter or a digit, and has up to 64 letters, digits, dots, plus signs
  and hyphens in all. Case counts.
- A license is never removed, can't exclude itself, and can only mention those already in the table.
- A license always allows remixes under itself, so the table can't say "no derivatives".

### Files and corrections
- A file can be described without contents, as for an outside work. That only withholds a bundle
  which has to include it.
- A `Content-Digest` has `sha-256` in lower case, in padded base64 and with no parameters. It may
  take several header lines, and if it has two SHA-256s, both have to be the body's. An upload
  that's empty, partial or wrapped is refused for that first.
- A correction can't change a file's name, and is refused if it changes nothing.
- A correction affects every saved bundle and open release that holds the file or a descendant of
  it, as the files say today, even one whose notice reads the same afterward. Other downloads aren't
  recorded, so nobody who has one is told.
- A release holds the originals that it shipped under sources/. So a correction to one, or to its
  ancestors, names the release even after another has cut it off from the chosen files.

### Names, credits and thanks
- Two names are the same if they have the same words in the same order. Invisible characters are
  dropped first, and then a full stop or any run of white space ends a word. Case doesn't count, by
  Unicode's default rules ("Straße" is "STRASSE", but "Işık" isn't "IŞIK"), and nor does how an
  accent was typed, or the shape of an apostrophe (' ‘ ’ ʼ) or a hyphen (- ‐ ‑ –). Everything else
  is kept, including accents, punctuation and where the words break. So "J.Smith" is "J. Smith", but
  "Li Nan" isn't "Lin An".
- A credit is spelled as in the first work that credits the author, and a name that's thanked twice
  is printed as first spelled, in its first place.
- A thanked name may have brackets that only look like `[` and `]`, such as full-width ones.

### Bundles and downloads
- A bundle is worked out afresh for each request. So a correction or a change of terms applies at
  once to bundles that were saved before it, and can move a name between the credits and the thanks.
- In a download, the notice is NOTICE.txt, a chosen file is at files/ID/NAME, and an added original
  is at sources/ID/NAME. If stored contents can't be read from the disk, the download fails.
- The list of problems ends after 100 of them, or once its chains have 10,000 steps.
  `problem_count` counts them all.

### Releases
- A change of terms names no release. `GET /releases?standing=` finds those that it has affected.
- A release's sentences are compared letter for letter, within each license, and saying one twice is
  no difference. Nor is a reordered `remix_under`, though it rewords a sentence. `added` has today's
  spellings and titles, and `removed` has the release's.
- A closed release still shows what's `added` and `removed`, and today's problems.
- Other writes wait while a release is saved, which takes a few seconds for the largest. A
  correction or a change of terms waits for up to an hour, and the rest get 503 after 30 seconds.
  After a run of large releases, a few writes take a second or two each, as the store tidies its
  log.

### Limits
- Names, titles, places, conditions and reasons are one line each, with no control characters or
  invisible direction marks, and a refusal says so. A file's name has up to 100 bytes and no slash
  or backslash. A title, or the name of an author, a bundle, a release or someone who is thanked,
  has up to 200 bytes, and a place, a condition or a reason 1,000.
- A file has up to 64 authors and 64 sources, and a bundle or a release has up to 256 chosen files.
  Repeats count. The table has up to 100 licenses, each with up to 16 conditions.
- Each member may have 10,000 files, 1,000 bundles, 10,000 corrections and 10,000 releases, closed
  or not, and 16 GiB of contents and releases' notices together. Contents count against the member
  who described the file, even if a steward supplied them or they were uploaded by mistake.
