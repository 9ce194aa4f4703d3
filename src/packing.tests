import ./catalog { editable, export_of, licenses, stored }
import ./design { Attribution, Sources }
import ./lineage { trace }

// What a bundle of just the last file includes, which exports lack an original, and which files
// lack contents.
fn packed(entries: [(Str, Attribution)], empty: [Str] = []) -> (Text, Text, Text) {
  traced = trace(stored(entries, empty), [entries[entries.size - 1].0])
  packing = pack(traced, licenses, [traced.works.size - 1])
  (
    ids(traced, packing.included.keys()),
    ids(traced, packing.without_original),
    ids(traced, packing.without_content),
  )
}

fn ids(traced: Lineage, positions: [Size]) -> Text {
  positions.map(at => traced.works[at].id).join(" ")
}

test "an original is only added if a license asks for it" {
  expect packed([("cad", editable()), ("mesh", export_of("cad"))], empty: ["cad"])
    == ("mesh", "", "")
  expect packed([("cad", editable()), ("mesh", export_of("cad", "SA"))]) == ("mesh cad", "", "")
}

test "the demand for originals passes down to remixes, and not up to their sources" {
  expect packed([
    ("logo", editable()),
    ("box", editable(["logo"], "SA")),
    ("box_mesh", export_of("box", "SA")),
    ("lid", editable(["box_mesh"])),
    ("lid_mesh", export_of("lid")),
  ]) == ("lid_mesh box lid", "", "")
}

fn scan(sources: Sources = []) -> Attribution {
  Attribution { ..editable(sources, "SA"), editable: false }
}

test "an export's original is found through other exports, which needn't have contents" {
  files = [
    ("cad", editable([], "SA")),
    ("step", export_of("cad")),
    ("mesh", export_of("step")),
    ("gcode", export_of("mesh", "SA")),
  ]

  expect packed(files, empty: ["step", "mesh"]) == ("gcode cad", "", "")
  expect packed(files, empty: ["cad"]) == ("gcode cad", "", "cad")
}

test "an export lacks an original if it names none, or only exports that end with none" {
  expect packed([("scan", scan()), ("remix", editable(["scan"], "SA"))]) == ("remix", "scan", "")
  expect packed([
    ("cad", editable()),
    ("scan", scan(["cad"])),
    ("mesh", export_of("scan")),
    ("gcode", export_of("mesh")),
  ]) == ("gcode", "scan mesh gcode", "")
}

test "a chosen file and a required original both need contents" {
  files = [("cad", editable([], "SA")), ("mesh", export_of("cad", "SA"))]
  expect packed(files, empty: ["cad"]) == ("mesh cad", "", "cad")
  expect packed(files, empty: ["mesh"]) == ("mesh cad", "", "mesh")
}
