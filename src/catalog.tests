// A small store of files for the tests that need no server. A file's id is also its name.
import ./design { Attribution, Design, Designs, Sources }

pub fn editable(
  sources: Sources = [],
  license: Str = "BY",
  author: Str = "Ann Lee",
) -> Attribution {
  Attribution { authors: [author], license, sources, editable: true }
}

pub fn export_of(original: Str, license: Str = "BY") -> Attribution {
  Attribution { ..editable(license: license), editable: false, original }
}

pub fn stored(entries: [(Text, Attribution)]) -> Designs {
  var files = Designs.new()
  for (id, attribution) in entries {
    files.put(id, Design { name: id, uploader: "ann", attribution })
  }

  files
}
