# Notes

## Open questions about the spec
- **Should an upload be refused if its `Content-Digest` comes as a trailer?** The ticket only speaks
  of the header, and the server library doesn't show trailers. So such an upload is taken as one with
  no digest, and rule 18 doesn't protect it.

## Rules that must always hold
1. Every author who is owed credit appears exactly once in a bundle's notice.
2. Nobody gets a bundle that lacks a required source file. One that requires an editable original
   goes out with it, however many exports lie between, or is withheld.
3. Nobody gets a bundle whose terms conflict under the collective's table.
4. No file can become its own ancestor.
5. A correction names every bundle that it affects, and stays on record.
6. Only a file's uploader or a steward can change what it says, and only a steward can change the
   table of terms.
7. No file is taken down, and its contents never change.
8. Only admitted members read or download. Anyone can make an account, but nothing is public.
9. No term of a license is lifted unless a steward's request says so.
10. No change of roles leaves the collective without a steward.
11. A bundle stays its owner's.
12. A release is called current, listed as current, or downloads, only if its credits, included files
    and conditions are exactly those owed today.
13. What a release recorded never changes, and it stays its owner's. It's never removed, and only
    its owner or a steward closes it, once.
14. A correction names every release that it affects.
15. However many releases there are, and however large, corrections and changes of terms go through.
    No release, however large it was or has become, stops the list of releases or its own closing,
    or makes a small write fail.
16. Everyone whom a bundle thanks is named in its notice.
17. Thanks never change who is credited, which files are included, or whether a bundle is withheld.
18. Contents that don't match the digest that came with them are never stored.

## Other rules
- A bundle is worked out afresh for each request, so a correction or a change to the table of terms
  applies at once to bundles that were saved before it.
- A correction affects every saved bundle that holds the file or a descendant of it, even one whose
  notice reads the same afterward. The same goes for every release that isn't closed. Descent is as
  the files say today. Other downloads aren't recorded, so nobody who has one is told.
- A release holds the originals that it shipped under sources/. So a correction to one, or to its
  ancestors, names the release even after another has cut it off from the chosen files.
- A change of terms names no release. `GET /releases?standing=` finds those that it has affected.
- A release's sentences are compared letter for letter, within each license, and saying one twice is
  no difference. Nor is a reordered `remix_under`, though it rewords a sentence. `added` has today's
  spellings and titles, and `removed` has the release's.
- Other writes wait while a release is saved, which takes a few seconds for the largest.
  A correction or a change of terms waits for up to an hour, and the rest get 503 after 30 seconds.
- After a run of large releases, a few writes take a second or two each, as the store tidies its log.
- `unknown` isn't a filter, so `GET /releases?standing=unknown` gets 400.
- A closed release still shows what's `added` and `removed`, and today's problems.
- Nobody resets another's password. If a thief has changed one, a steward can make that account an
  applicant and admit a new one. The old one keeps its name, files, bundles and releases, which only
  stewards can then change or close.
- A `Content-Digest` has `sha-256` in lower case, in padded base64 and with no parameters. If it has
  two, both have to be the body's. It may take several header lines, but a trailer isn't read. An
  upload that's empty, partial or wrapped is refused for that first.
- Contents that were uploaded by mistake stay, and count against their uploader's quota.
- A license always allows remixes under itself, so the table can't say "no derivatives".
- A file can be described without contents, as for an outside work. That only withholds a bundle
  which has to include it.
- Authors needn't be members, so they're known by name alone.
- Two names are the same if they have the same words in the same order. Invisible characters are
  dropped first, and then a full stop or any run of white space ends a word. Case doesn't count, by
  Unicode's default rules ("Straße" is "STRASSE", but "Işık" isn't "IŞIK"), and nor does how an
  accent was typed, or the shape of an apostrophe (' ‘ ’ ʼ) or a hyphen (- ‐ ‑ –). Everything else
  is kept, including accents, punctuation and where the words break. So "J.Smith" is "J. Smith", but
  "J Smith" isn't, and "Li Nan" isn't "Lin An".
- The notice uses the spelling of the first work that credits the author.
- An author is left out of the credits if none of their works in the notice asks for credit.
- A bundle thanks up to 64 names, each of which could be an author's, and they needn't be members.
  Brackets that only look like `[` and `]`, such as full-width ones, are allowed.
  Its notice lists them under `THANKS`, in the order given. A name that's given twice is printed as
  first spelled, in its first place. If there's nobody to list, there's no section.
- Someone whom the credits name is left out of `THANKS`, and that's worked out afresh too. So a
  correction or a change of terms can move a name from one section to the other.
- A bundle that was saved with thanks which would be refused today can still be released with them.
- A release of a bundle records its notice with the thanks, which are no difference for its standing.
  A release of `files`, a single file's notice and a report have no thanks.
- A correction can't change a file's name, and is refused if it changes nothing.
- A license is never removed, can't exclude itself, and can only mention those already in the table.
  Its id has up to 64 letters, digits, dots, plus signs and hyphens, and case counts.
- A member who is made an applicant again keeps their files and credits. A download of theirs that's
  under way is cut off within 30 seconds.
- In a download, the notice is NOTICE.txt, a chosen file is at files/ID/NAME, and an added original
  is at sources/ID/NAME. If stored contents can't be read from the disk, the download fails.
- The list of problems ends after 100 of them, or once its chains have 10,000 steps.
  `problem_count` counts them all.
- Names, titles, conditions and reasons are one line each, with no control characters or invisible
  direction marks, and a refusal says so. A file's name has up to 100 bytes and no slash or
  backslash, an author's name or a title 200 bytes, and a condition or a reason 1,000.
- A file has up to 50 MiB, 64 authors and 64 sources, and a bundle has up to 256 chosen files. The
  table has up to 100 licenses, each with up to 16 conditions.
- Contents count against the member who described the file, even if a steward supplies them.
- Each member may have 10,000 files, 1,000 bundles, 10,000 corrections and 10,000 releases, and
  16 GiB of contents and releases' notices together. A closed release still counts.
