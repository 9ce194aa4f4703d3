import ./catalog { editable, licenses, stored }
import ./design { Attribution }
import ./lineage { trace }

// Each credit for the last of these files, as a name and the ids of its works.
fn credited(entries: [(Str, Attribution)]) -> List<Text> {
  traced = trace(stored(entries), [entries[entries.size - 1].0])
  credits_for(traced, licenses).values().map(credit => {
    "{credit.name}: {credit.works.map(at => traced.works[at].id).join(" ")}"
  })
}

test "an author who is reached by several ways is credited once" {
  expect credited([
    ("base", editable(author: "Ann Lee")),
    ("left", editable(["base"], author: "Bo Chen")),
    ("right", editable(["base"], author: "ANN LEE")),
    ("unused", editable(author: "Cy Okoro")),
    ("both", Attribution { ..editable(["left", "right"]), authors: ["Bo Chen", "bo chen"] }),
  ]) == ["Ann Lee: base right", "Bo Chen: left both"]
}

test "credit travels through a work whose own license asks for none" {
  expect credited([
    ("base", editable(author: "Ann Lee")),
    ("middle", editable(["base"], "Free", author: "Bo Chen")),
    ("top", editable(["middle"], author: "Cy Okoro")),
  ]) == ["Ann Lee: base", "Cy Okoro: top"]
}

test "one name has one key, however it was typed" {
  for typed in [" ren\u{e9}e  roy ", "RENE\u{301}E\u{a0}ROY", "Ren\u{200b}\u{e9}e Roy"] {
    expect author_key(typed) == author_key("Ren\u{e9}e Roy")
  }
}

test "an author is credited once, whichever keyboard typed their name" {
  expect credited([
    ("box", editable(author: "J. R. O'Neil-Roy")),
    ("lid", editable(["box"], author: "J. R. O\u{2019}Neil-Roy")),
    ("clip", editable(["lid"], author: "J.R.O'Neil\u{2011}Roy")),
  ]) == ["J. R. O'Neil-Roy: box lid clip"]
}

test "different names have different keys" {
  names = ["Renee Roy", "Ren\u{e9}e Roy", "ReneeRoy", "Renee Roy (Leeds)", "李明", "李鸣"]
  expect Set.of(names.map(name => author_key(name))).size == names.size
}

test "a key keeps punctuation, the order of the words, and where they break" {
  names = ["J. Smith", "JSmith", "J Smith", "Smith J.", "Li Nan", "Lin An"]
  expect Set.of(names.map(name => author_key(name))).size == names.size
  expect author_key("J.\u{200b}Smith") == author_key("J.Smith")
}

test "case follows Unicode's default rules" {
  expect author_key("Straße") == author_key("STRASSE") and author_key("Işık") != author_key("IŞIK")
}

// Some of these words make another when they're run together, or lose their punctuation.
table Word | spellings: [Str] {
  jo       | ["Jo", "JO"]
  anne     | ["Anne", "AN\u{200b}NE"]
  joanne   | ["Joanne", "JOANNE"]
  accented | ["Ann\u{e9}", "ANNE\u{301}"]
  initial  | ["Jo.", "JO."]
  elided   | ["Jo'anne", "Jo\u{2018}Anne", "JO\u{2019}ANNE", "Jo\u{2bc}anne"]
  joined   | ["Jo-Anne", "Jo\u{2010}anne", "JO\u{2011}ANNE", "Jo\u{2013}Anne"]
}

table Gap  | text: Str {
  least    | ""
  one      | " "
  two      | "  "
  no_break | "\u{a0}"
  hidden   | " \u{200b} "
}

data TypedWord { word: Word, variant: u8, gap: Gap }
type TypedName = List<TypedWord> where 1 <= it.size <= 3

fn spelling(name: TypedName) -> Text {
  var text = ""
  for TypedWord { word, variant, gap } in name {
    text.add(word.spellings[Int(variant) % word.spellings.size])
    text.add(if gap is :least and word is not :initial { " " } else { gap.text })
  }

  text
}

test "two names have one key just when they have the same words" (names: List<TypedName>) {
  for one in names {
    for other in names {
      has_same_words = one.map(typed => typed.word) == other.map(typed => typed.word)
      expect (author_key(spelling(one)) == author_key(spelling(other))) == has_same_words
    }
  }
}

test "a name has the same key when each of its words is typed another way" (name: TypedName) {
  plain = name.map(typed => typed.word.spellings[0]).join(" ")
  expect author_key(spelling(name)) == author_key(plain)
}
