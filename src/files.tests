import codec
import gzip
import multipart
import sha256
import tasks
import server/scenarios { TestClient }
import ./scenes { Collective, describe, Draft, supply, unpack, with_collective }

with scenarios

test "a file names its authors, sources and license, and any member can look it up" {
  with_collective((Collective { ann, bo, .. }) => {
    box = describe(ann, Draft {})
    lid = describe(bo, Draft { name: "lid.scad", authors: ["Bo Chen"], sources: [box] })

    shown = ann.get("/files/{lid}")
    expect shown.json_at("authors") == `["Bo Chen"]` and shown.text_at("license") == "BY"
    expect shown.text_at("sources.0") == box
    expect bo.get("/files").int_at("items.size") == 2
    expect bo.get("/files/typo").status() == 404
  })
}

test "a file can only name a license and files that are in the store" {
  with_collective((Collective { ann, .. }) => {
    for (draft, code) in [
      (Draft { license: "typo" }, "unknown_license"),
      (Draft { sources: ["typo"] }, "unknown_file"),
      (Draft { editable: false, original: "typo" }, "unknown_file"),
    ] {
      expect ann.post("/files", json.encode(draft)).text_at("error") == code
    }
  })
}

test "a file needs a safe name, authors that can be printed, and a list of sources" {
  with_collective((Collective { ann, .. }) => {
    box = describe(ann, Draft {})
    for name in ["", " ", ".", "..", "../box", `a\\b`, "a\0", "a".repeat(101)] {
      expect ann.post("/files", json.encode(Draft { name })).status() == 400
    }

    for draft in [
      Draft { authors: [] },
      Draft { authors: [" "] },
      Draft { authors: ["\u{200b}"] },
      Draft { authors: ["Ann Lee\nBo Chen"] },
      Draft { editable: true, original: box },
    ] {
      expect ann.post("/files", json.encode(draft)).status() == 400
    }

    silent = `{"name":"a","authors":["Ann Lee"],"license":"BY","editable":true}`
    expect ann.post("/files", silent).status() == 400
    expect ann.get("/files").int_at("items.size") == 1
  })
}

test "a file has up to 64 authors and 64 sources, counting repeats" {
  with_collective((Collective { ann, .. }) => {
    box = describe(ann, Draft {})
    for (count, status) in [(64, 201), (65, 400)] {
      for draft in [
        Draft { authors: List.filled(count, "Ann Lee") },
        Draft { sources: List.filled(count, box) },
      ] {
        expect ann.post("/files", json.encode(draft)).status() == status
      }
    }
  })
}

test "a file's contents are supplied once, by its uploader or a steward" {
  with_collective((Collective { sam, ann, bo }) => {
    (box, lid) = (describe(ann, Draft {}), describe(ann, Draft {}))
    expect bo.get("/files/{box}").json_at("content") == "null"
    expect supply(bo, box, "mine").status() == 403
    expect supply(ann, "typo", "abc").status() == 404

    expect supply(ann, box, "abc").status() == 200 and supply(sam, lid, "a").status() == 200
    expect supply(ann, box, "other").text_at("error") == "has_content"
    shown = bo.get("/files/{box}")
    expect shown.int_at("content.size") == 3
    expect shown.text_at("content.sha256").starts_with("ba7816bf8f01cfea")
  })
}

test "the rest of a resumed upload isn't taken for the whole file" {
  with_collective((Collective { ann, .. }) => {
    box = describe(ann, Draft {})
    resuming = ann.with_header("content-range", "bytes 10-19/20")  // as `curl -C 10 -T` sends
    expect supply(resuming, box, "sphere(5);").status() == 400
    expect ann.get("/files/{box}/download").status() == 409
    expect supply(ann, box, "cube(20); sphere(5);").status() == 200
  })
}

test "an upload with no body isn't taken for a required source file" {
  with_collective((Collective { ann, .. }) => {
    box = describe(ann, Draft { license: "SA" })
    mesh =
      scenes.upload(ann, Draft { name: "box.stl", license: "SA", editable: false, original: box })
    credentials = ann.headers.map(((name, value)) => "{name}: {value}\r\n").join("")
    for ending in ["content-length: 0\r\n", "transfer-encoding: chunked\r\n\r\n0\r\n", ""] {
      request = "PUT /files/{box}/content HTTP/1.1\r\nhost: 127.0.0.1\r\n{credentials}{ending}\r\n"
      refusal = scenarios.write("ann", request, 2s)[0]

      withheld = ann.get("/files/{mesh}/download")
      expect withheld.status() == 409 and withheld.int_at("problems.size") == 1
      expect withheld.text_at("problems.0.kind") == "missing_content"
      expect refusal.status() == 400 and refusal.text_at("error") == "empty_upload"
      expect ann.get("/files/{box}").json_at("content") == "null"
    }

    expect supply(ann, box, "cube(20);").status() == 200
    expect unpack(ann.get("/files/{mesh}/download"))[2] == "sources/{box}/box.scad: cube(20);"
  })
}

// The Content-Digest of "cube(20);".
const cube_digest = "sha-256=:hbRBishT+0YEvYXCCNSFLP+O0Ss55XcMPGUWcsTwjZI=:"

test "an upload that doesn't match its digest is refused, and the file can still be supplied" {
  with_collective((Collective { ann, .. }) => {
    box = describe(ann, Draft {})
    for (header, body) in [
      (cube_digest, "cube(2"),
      ("nonsense", "cube(20);"),
      ("sha-512=:AAAA:", "cube(20);"),
    ] {
      refused = supply(ann.with_header("content-digest", header), box, body)
      expect refused.status() == 400 and refused.text_at("error") == "wrong_digest"
      expect ann.get("/files/{box}").json_at("content") == "null"
    }

    with_both = ann.with_header("content-digest", "sha-512=:AAAA:, {cube_digest}")
    expect supply(with_both, box, "cube(20);").status() == 200
    expect unpack(ann.get("/files/{box}/download"))[1..] == ["files/{box}/box.scad: cube(20);"]
  })
}

test "an upload with several faults is refused for the first of them" {
  with_collective((Collective { ann, bo, .. }) => {
    lid = describe(ann, Draft { name: "lid.scad" })
    plain = bo.with_header("content-digest", cube_digest)
    wrapped = plain.with_header("content-encoding", "gzip")
    partial = wrapped.with_header("content-range", "bytes 0-5/9")
    for (client, body, status, code) in [
      (partial, "", 400, "empty_upload"),
      (partial, "cube(2", 400, "partial_upload"),
      (wrapped, "cube(2", 415, "wrapped_upload"),
      (plain, "cube(2", 400, "wrong_digest"),
      (plain, "cube(20);", 403, "not_yours"),
    ] {
      refused = supply(client, lid, body)
      expect refused.status() == status and refused.text_at("error") == code
    }

    uploader = ann.with_header("content-digest", cube_digest)
    expect supply(uploader, lid, "cube(20);").status() == 200
    again = supply(uploader, lid, "cube(20);")
    expect again.status() == 409 and again.text_at("error") == "has_content"
  })
}

// What a Content-Digest may list, and whether that says something else of the file's SHA-256.
table Listed       | is_at_odds: Bool {
  its_sha256       | false
  anothers_sha256  | true
  cut_short        | true
  in_hex           | true
  without_colons   | true
  without_a_value  | true
  other_algorithm  | false
  under_other_name | false
}

fn Listed.of(self, file: Str) -> Text {
  hash = sha256.sha256(file)
  match self {
    :its_sha256 => "sha-256=:{codec.base64(hash)}:"
    :anothers_sha256 => "sha-256=:{codec.base64(sha256.sha256("{file};"))}:"
    :cut_short => "sha-256=:{codec.base64(hash[..30])}:"
    :in_hex => "sha-256=:{codec.hex(hash)}:"
    :without_colons => "sha-256={codec.base64(hash)}"
    :without_a_value => "sha-256"
    :other_algorithm => "sha-512=:AAAA:"
    :under_other_name => "id-sha-256=:{codec.base64(hash)}:"
  }
}

test "whatever a digest lists, contents are stored just if it gives their SHA-256 and no other" {
  set_time_limit(5m)
  between = each(", ", ",", " ,\t", "\r\nContent-Digest: ")
  var lists: List<List<Listed>> = [[]]
  for first in Listed.all {
    lists.push([first])
    for second in Listed.all { lists.push([first, second]) }
  }

  with_collective((Collective { ann, .. }) => {
    credentials = ann.headers.map(((name, value)) => "{name}: {value}\r\n").join("")
    for number, listed in lists {
      (box, file) = (describe(ann, Draft {}), "cube({number});")
      digest = listed.map(it => it.of(file)).join(between)
      head = "PUT /files/{box}/content HTTP/1.1\r\nhost: 127.0.0.1\r\ncontent-length: {file.size}"
      request = "{head}\r\n{credentials}content-digest: {digest}\r\n\r\n{file}"
      reply = scenarios.write("ann", request, 2s)[0]
      if listed.has(:its_sha256) and not listed.any(it => it.is_at_odds) {
        expect reply.status() == 200
      } else {
        expect reply.status() == 400 and reply.text_at("error") == "wrong_digest"
        expect supply(ann, box, file).status() == 200
      }

      expect unpack(ann.get("/files/{box}/download"))[1..] == ["files/{box}/box.scad: {file}"]
    }
  })
}

// The ways that HTTP clients send a file.
table Sending | is_plain: Bool {
  bare        | true
  labeled     | true
  uncoded     | true
  first_half  | false
  second_half | false
  gzipped     | false
  in_a_form   | false
}

fn Sending.send(self, client: TestClient, id: Str, file: [u8]) -> scenarios.Reply {
  half = file.size / 2
  (header, value, body): (Str, Text, List<u8>) = match self {
    :bare => return supply(client, id, file)
    // This is what `curl --data-binary` calls any file.
    :labeled => ("content-type", "application/x-www-form-urlencoded", file)
    :uncoded => ("content-encoding", "Identity", file)
    :first_half => ("content-range", "bytes 0-{half - 1}/{file.size}", file[..half])
    :second_half => ("content-range", "bytes {half}-{file.size - 1}/{file.size}", file[half..])
    :gzipped => ("content-encoding", "gzip", gzip.compress(file, :gzip))
    :in_a_form => {
      form = multipart.encode([:file("file", "box.scad", "", file)])
      ("content-type", form.content_type, form.body)
    }
  }

  supply(client.with_header(header, value), id, body)
}

test "however a file is sent, a download has that file or is withheld" (
  file: Text,
  tries: List<Sending>,
) {
  set_time_limit(5m)
  with_collective((Collective { ann, .. }) => {
    for sending in tries {
      box = describe(ann, Draft {})
      status = sending.send(ann, box, file).status()
      if file.is_empty() {
        expect status == if sending is :gzipped | :in_a_form { 415 } else { 400 }
        expect ann.get("/files/{box}/download").status() == 409
        continue
      }

      if not sending.is_plain and 400 <= status < 500 {
        expect ann.get("/files/{box}/download").status() == 409
        expect supply(ann, box, file).status() == 200
      } else {
        expect status == 200
      }

      expect unpack(ann.get("/files/{box}/download"))[1..] == ["files/{box}/box.scad: {file}"]
    }
  })
}

test "when two people supply a file's contents at once, one of them is refused" {
  with_collective((Collective { sam, ann, .. }) => {
    box = describe(ann, Draft {})
    (anns, sams) = simulate(only: [], () => {
      tasks.all(() => supply(ann, box, "a").status(), () => supply(sam, box, "bb").status())
    })

    size = ann.get("/files/{box}").int_at("content.size")
    expect (anns, sams, size) is (200, 409, 1) | (409, 200, 2)
  })
}
