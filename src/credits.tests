import ./catalog { editable, licenses, stored }
import ./design { Attribution }
import ./lineage { trace }

// Each credit for the last of these files, as a name and the ids of its works.
fn credited(entries: [(Str, Attribution)]) -> List<Text> {
  traced = trace(stored(entries), [entries[entries.size - 1].0])
  credits_for(traced, licenses).values().map(credit => {
    "{credit.name}: {credit.works.map(at => traced.works[at].id).join(" ")}"
  })
}

test "an author who is reached by several ways is credited once" {
  expect credited([
    ("base", editable(author: "Ann Lee")),
    ("left", editable(["base"], author: "Bo Chen")),
    ("right", editable(["base"], author: "ANN LEE")),
    ("unused", editable(author: "Cy Okoro")),
    ("both", Attribution { ..editable(["left", "right"]), authors: ["Bo Chen", "bo chen"] }),
  ]) == ["Ann Lee: base right", "Bo Chen: left both"]
}

test "credit travels through a work whose own license asks for none" {
  expect credited([
    ("base", editable(author: "Ann Lee")),
    ("middle", editable(["base"], "Free", author: "Bo Chen")),
    ("top", editable(["middle"], author: "Cy Okoro")),
  ]) == ["Ann Lee: base", "Cy Okoro: top"]
}

test "one name has one key, however it was typed" {
  for typed in [" ren\u{e9}e  roy ", "RENE\u{301}E\u{a0}ROY", "Ren\u{200b}\u{e9}e Roy"] {
    expect author_key(typed) == author_key("Ren\u{e9}e Roy")
  }
}

test "different names have different keys" {
  names = ["Renee Roy", "Ren\u{e9}e Roy", "ReneeRoy", "Renee Roy (Leeds)", "李明", "李鸣"]
  expect Set.of(names.map(name => author_key(name))).size == names.size
}
