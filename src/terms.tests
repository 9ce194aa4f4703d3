import server/scenarios { Reply }
import ./scenes { Collective, describe, Draft, with_collective }

with scenarios

fn expect_explained(refused: Reply, field: Str) {
  expect refused.status() == 400
  message = refused.text_at("message")
  expect message.contains(field) and message.contains("must be one line of up to")
  expect message.contains("control characters and invisible direction marks aren't allowed")
}

test "a name that ends in a direction mark is refused, and the message says why" {
  with_collective((Collective { ann, .. }) => {
    marked = Draft { authors: ["נועה לוי\u{200f}"] }
    expect_explained(ann.post("/files", json.encode(marked)), "authors[0]")
    for name in ["נועה לוי", "Ann\u{200b} Lee"] { _ = describe(ann, Draft { authors: [name] }) }
  })
}
