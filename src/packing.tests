import ./catalog { editable, export_of, licenses, stored }
import ./design { Attribution }
import ./lineage { trace }

// What a bundle of just the last file includes, which exports lack an original, and which files
// lack contents.
fn packed(entries: [(Str, Attribution)], empty: [Str] = []) -> (Text, Text, Text) {
  traced = trace(stored(entries, empty), [entries[entries.size - 1].0])
  packing = pack(traced, licenses, [traced.works.size - 1])
  (
    ids(traced, packing.included.keys()),
    ids(traced, packing.without_original),
    ids(traced, packing.without_content),
  )
}

fn ids(traced: Lineage, positions: [Size]) -> Text {
  positions.map(at => traced.works[at].id).join(" ")
}

test "an original is only added if a license asks for it" {
  expect packed([("cad", editable()), ("mesh", export_of("cad"))], empty: ["cad"])
    == ("mesh", "", "")
  expect packed([("cad", editable()), ("mesh", export_of("cad", "SA"))]) == ("mesh cad", "", "")
}

test "the demand for originals passes down to remixes, and not up to their sources" {
  expect packed([
    ("logo", editable()),
    ("box", editable(["logo"], "SA")),
    ("box_mesh", export_of("box", "SA")),
    ("lid", editable(["box_mesh"])),
    ("lid_mesh", export_of("lid")),
  ]) == ("lid_mesh box lid", "", "")
}

test "an export lacks an original if it names none, or names another export" {
  scan = Attribution { ..editable([], "SA"), editable: false }
  expect packed([("scan", scan), ("remix", editable(["scan"], "SA"))]) == ("remix", "scan", "")
  expect packed([
    ("cad", editable()),
    ("mesh", export_of("cad")),
    ("gcode", export_of("mesh", "SA")),
  ]) == ("gcode", "gcode", "")
}

test "a chosen file and a required original both need contents" {
  files = [("cad", editable([], "SA")), ("mesh", export_of("cad", "SA"))]
  expect packed(files, empty: ["cad"]) == ("mesh cad", "", "cad")
  expect packed(files, empty: ["mesh"]) == ("mesh cad", "", "mesh")
}
