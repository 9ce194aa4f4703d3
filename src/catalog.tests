// The tests' table of terms, and a small store of files for those that need no server. There, a
// file's id is also its name.
import codec
import sha256
import ./contents { Content }
import ./design { Attribution, Design, Designs, Sources }
import ./terms { Licenses, Terms }

const credit_only = Terms { title: "Attribution", requires_credit: true, requires_source: false }

// Each license comes after those that it mentions.
pub const licenses: Licenses = Map.of_pairs([
  ("Free", Terms { title: "No conditions", requires_credit: false, requires_source: false }),
  ("BY", credit_only),
  ("SA", Terms { ..credit_only, title: "Share alike", requires_source: true, remix_under: [] }),
  (
    "NC",
    Terms {
      ..credit_only,
      title: "Not for sale",
      never_with: ["SA"],
      conditions: ["Don't sell it."],
    },
  ),
])

pub fn editable(
  sources: Sources = [],
  license: Str = "BY",
  author: Str = "Ann Lee",
) -> Attribution {
  Attribution { authors: [author], license, sources, editable: true }
}

pub fn export_of(original: Str, license: Str = "BY") -> Attribution {
  Attribution { ..editable(license: license), editable: false, original }
}

pub fn content_of(bytes: [u8]) -> Content {
  Content { size: bytes.size, sha256: codec.hex(sha256.sha256(bytes)) }
}

// Each file has contents, unless it's listed in `empty`.
pub fn stored(entries: [(Str, Attribution)], empty: [Str] = []) -> Designs {
  var files = Designs.new()
  for (id, attribution) in entries {
    content = if not empty.has(id) { content_of(id) } else { none }
    files.put(id, Design { name: id, uploader: "ann", attribution, content })
  }

  files
}
