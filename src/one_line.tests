import json
import server/scenarios { Reply }
import ./scenes { Collective, describe, Draft, release_of, upload, with_collective }

with scenarios

fn expect_explained(refused: Reply, field: Str) {
  expect refused.status() == 400
  message = refused.text_at("message")
  expect message.contains(field) and message.contains("must be one line of up to")
  expect message.contains("control characters and invisible direction marks aren't allowed")
}

test "a name that ends in a direction mark is refused, and the message says why" {
  with_collective((Collective { ann, .. }) => {
    marked = Draft { authors: ["נועה לוי\u{200f}"] }
    expect_explained(ann.post("/files", json.encode(marked)), "authors[0]")
    for name in ["נועה לוי", "Ann\u{200b} Lee"] { _ = describe(ann, Draft { authors: [name] }) }
  })
}

test "every field that has to be one line says why it refuses a character that can't be seen" {
  set_time_limit(120s)
  with_collective((Collective { sam, .. }) => {
    box = upload(sam, Draft {})
    attribution = `"authors":["<authors[0]>"],"license":"BY","sources":[],"editable":true`
    files = `"files":` + json.encode([box])
    terms = `"requires_credit":true,"requires_source":false,"conditions":["<conditions[0]>"]`

    // Each <field> stands for some text.
    for (method, path, template) in [
      ("POST", "/files", `"name":"<name>",` + attribution),
      ("POST", "/files/{box}/corrections", `"revision":1,"reason":"<reason>",` + attribution),
      ("POST", "/bundles", `"name":"<name>","thanks":["<thanks[0]>"],` + files),
      ("PUT", "/licenses/New", `"title":"<title>",` + terms),
      ("POST", "/releases", `"name":"<name>","place":"<place>",` + files),
      ("POST", "/releases/{release_of(sam, [box])}/close", `"reason":"<reason>"`),
    ] {
      fields = template.split('<').filter_map(part => {
        (field, rest) = part.cut('>')
        if rest is none { none } else { copy field }
      })

      for field in fields {
        for unseen in "\0\t\n\u{7f}\u{85}\u{61c}\u{200e}\u{200f}\u{202a}\u{202e}\u{2066}\u{2069}".chars {
          var body = "\{{template}}".replace(`"<` + field + `>"`, json.quote("Kit{unseen}"))
          for other in fields { body = body.replace("<{other}>", "Kit") }
          reply = if method == "PUT" { sam.put(path, body) } else { sam.post(path, body) }
          expect_explained(reply, field)
        }
      }
    }
  })
}
