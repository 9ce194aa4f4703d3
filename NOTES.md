# Notes

## Open questions about the spec
- **Who is a member, and may outsiders download?** The spec only speaks of members. Anyone can make
  an account, but it can do nothing until a steward admits it. Nothing is public.
- **What does the table of terms hold?** For each license: whether it asks for credit, whether it
  asks for editable originals, which licenses a remix may have, which licenses it can't share a
  bundle with, and further conditions in words. A license always allows remixes under itself, so
  the table can't say "no derivatives".
- **When are two authors the same?** Authors needn't be members, so they're known by name alone. Two
  people who share a name have to be told apart in it, as in "Ann Lee (Leeds)".

## Rules that must always hold
1. Every author who is owed credit appears exactly once in a bundle's notice.
2. Nobody gets a bundle that lacks a required source file.
3. Nobody gets a bundle whose terms conflict under the collective's table.
4. No file can become its own ancestor.
5. A correction names every bundle that it affects, and stays on record.
6. Only a file's uploader or a steward can change what it says, and only a steward can change the
   table of terms.
7. A file that others may have built on never disappears, and its contents never change.
