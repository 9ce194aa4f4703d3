import json
import random
import tasks
import server/scenarios { Reply, anonymous, kill, start }
import ./scenes {
  admit, Collective, define_license, Draft, log_in_steward, upload, with_collective, with_server,
}

with scenarios

const plain = `{"title":"Plain","requires_credit":true,"requires_source":false}`

fn plain_with(field: Str) -> Text { plain.replace("}", ",{field}}") }

test "a steward defines a license, and it outlasts a crash" {
  with_server(() => {
    sam = log_in_steward()
    expect sam.put("/licenses/BY", plain).status() == 200
    expect sam.put("/licenses/NC", plain_with(`"never_with":["BY"]`)).status() == 200

    kill()
    start([])
    listed = sam.get("/licenses")
    expect listed.text_at("licenses.BY.title") == "Plain"
    expect listed.json_at("licenses.BY.remix_under") == "null"
    expect listed.json_at("licenses.NC.never_with") == `["BY"]`
  })
}

test "nobody else can define a license" {
  with_server(() => {
    expect admit(log_in_steward(), "ann").put("/licenses/BY", plain).status() == 403
    expect anonymous().put("/licenses/BY", plain).status() == 401
  })
}

test "terms that make no sense are refused" {
  with_server(() => {
    sam = log_in_steward()
    for field in [`"never_with":["typo"]`, `"remix_under":["typo"]`] {
      expect sam.put("/licenses/BY", plain_with(field)).text_at("error") == "unknown_license"
    }

    own = plain_with(`"never_with":["BY"]`)
    expect sam.put("/licenses/BY", own).text_at("error") == "excludes_itself"
    expect sam.put("/licenses/BY", plain_with(`"conditions":["one\ntwo"]`)).status() == 400
    expect sam.put("/licenses/BY", plain_with(`"never_with":null`)).status() == 400
    expect sam.put("/licenses/BY", `{"title":"Silent on credit"}`).status() == 400
    expect sam.get("/licenses").json_at("licenses") == `{}`
  })
}

// The optional terms that a refusal says were left out.
fn named_in(refusal: Reply) -> List<Str> {
  expect refusal.status() == 400 and refusal.text_at("error") == "terms_left_out"
  message = refusal.text_at("message")
  ["remix_under", "never_with", "conditions"].filter(term => message.contains(term))
}

test "retitling a license doesn't release a bundle that it forbids" {
  with_collective((Collective { sam, ann, .. }) => {
    strict = `{"title":"Share alike","requires_credit":true,"requires_source":true,"remix_under":[],"conditions":["Say what you changed."]}`
    expect sam.put("/licenses/SA", strict).status() == 200
    lid = upload(ann, Draft { name: "lid.scad", sources: [upload(ann, Draft { license: "SA" })] })

    retitled = `{"title":"Share and share alike","requires_credit":true,"requires_source":true}`
    refusal = sam.put("/licenses/SA", retitled)
    expect ann.get("/files/{lid}/download").status() == 409
    expect named_in(refusal) == ["remix_under", "conditions"]
    expect sam.get("/licenses").text_at("licenses.SA.title") == "Share alike"

    // They can still be lifted on purpose.
    partly = retitled.replace("}", `,"remix_under":null}`)
    expect named_in(sam.put("/licenses/SA", partly)) == ["conditions"]
    expect sam.put("/licenses/SA", partly.replace("}", `,"conditions":[]}`)).status() == 200
    expect ann.get("/files/{lid}/download").status() == 200
  })
}

test "a license's terms have to be repeated, and those that it lacks needn't be" {
  with_collective((Collective { sam, .. }) => {
    picky = plain_with(`"never_with":["SA"]`)
    expect sam.put("/licenses/Picky", picky).status() == 200
    expect named_in(sam.put("/licenses/Picky", plain)) == ["never_with"]
    expect sam.put("/licenses/Picky", picky.replace("Plain", "Retitled")).status() == 200
    expect sam.put("/licenses/BY", plain).status() == 200
  })
}

test "a term that's added while a license is being retitled isn't lost" {
  with_collective((Collective { sam, .. }) => {
    statuses = simulate(
      only: [],
      () => tasks.all(
        () => sam.put("/licenses/BY", plain_with(`"never_with":["SA"]`)).status(),
        () => sam.put("/licenses/BY", plain).status(),
      ),
    )

    expect statuses is (200, 200) | (200, 400)
    expect sam.get("/licenses").json_at("licenses.BY.never_with") == `["SA"]`
  })
}

// Terms with each optional one absent or present, and a `remix_under` that may be empty.
fn random_terms(edit rng: random.Rng) -> Terms {
  Terms {
    title: "Title {rng.below(9)}",
    requires_credit: rng.below(2) == 0,
    requires_source: rng.below(2) == 0,
    remix_under: if rng.below(2) == 0 { List.filled(rng.below(2), "BY") } else { none },
    never_with: List.filled(rng.below(2), "SA"),
    conditions: List.filled(rng.below(2), "Be kind."),
  }
}

// The fields come from the stored type, so this also covers any term that's added to it.
test "a term only changes to what a request says, and is only refused for being left out" (
  seed: u64,
) {
  set_time_limit(5m)
  var rng = random.new(seed)
  with_collective((Collective { sam, .. }) => {
    for _ in 0..8 {
      define_license(sam, "L", random_terms(edit rng))
      before = sam.get("/licenses")
      wanted = json.parse(json.encode(random_terms(edit rng)))

      var body = json.object(), expected = json.object(), is_complete = true
      for field in wanted.root().entries() {
        if rng.below(4) > 0 {
          body = body.put(field.name, field.value.raw())
          expected = expected.put(field.name, field.value.raw())
        } else {
          was = before.json_at("licenses.L.{field.name}")
          expected = expected.put(field.name, json.parse(was).root().raw())
          if was != if field.name == "remix_under" { "null" } else { "[]" } { is_complete = false }
        }
      }

      status = sam.put("/licenses/L", body.finish()).status()
      after = sam.get("/licenses").json_at("licenses.L")
      expect after == if status == 200 { expected.finish() } else { before.json_at("licenses.L") }
      expect status == if is_complete { 200 } else { 400 }
    }
  })
}
