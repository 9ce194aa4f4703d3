import ./catalog { editable, export_of, stored }

fn diamond() -> Designs {
  stored([
    ("base", editable()),
    ("left", editable(["base"])),
    ("right", editable(["base"])),
    ("both", editable(["left", "right", "base"])),
    ("mesh", export_of("both")),
    ("stranger", editable()),
  ])
}

test "a lineage has each ancestor once, before whatever descends from it" {
  ids = trace(diamond(), ["mesh", "left", "mesh"]).works.map(work => work.id)
  expect ids == ["base", "left", "right", "both", "mesh"]
}

test "a chain is the shortest way from a chosen file" {
  lineage = trace(diamond(), ["mesh"])
  chain = lineage.chains_from([4]).to(0)
  expect chain.map(at => lineage.works[at].id) == ["mesh", "both", "base"]
  expect lineage.chains_from([4, 1]).to(1) == [1]
}

test "a loop is reported without the files that only lead to it" {
  files = stored([
    ("a", editable(["b"])),
    ("b", export_of("c")),
    ("c", editable(["b"])),
    ("d", editable(["d"])),
  ])
  expect trace(files, ["a"]) fails Loop { ids } and ids == ["b", "c", "b"]
  expect trace(files, ["d"]) fails Loop { ids } and ids == ["d", "d"]
}

test "an ancestry may be very deep" {
  ids = List.filled_by(20_000, i => "{i}")
  files = stored(
    List.filled_by(ids.size, i => (ids[i][..], editable(if i > 0 { [ids[i - 1]] } else { [] })))
  )
  expect trace(files, ["19999"]).works.size == 20_000
}
