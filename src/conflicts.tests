import ./catalog { editable, export_of, licenses, stored }
import ./design { Attribution }
import ./lineage { trace }
import ./terms { Terms }

// The conflicts in a bundle of all these files, which have to come after their parents.
fn conflicts_in(entries: [(Str, Attribution)], table: Licenses = licenses) -> List<Conflict> {
  traced = trace(stored(entries), entries.map(entry => Text(entry.0)))
  forbidden_remixes(traced, table) + clashes(traced, table)
}

test "a license limits what its remixes are under, and not what it's made from" {
  expect conflicts_in([("a", editable([], "BY")), ("b", editable(["a"], "SA"))]) == []
  expect conflicts_in([("a", editable([], "SA")), ("b", editable(["a"], "SA"))]) == []
  expect conflicts_in([("a", editable([], "SA")), ("b", editable([], "BY"))]) == []
  expect conflicts_in([("a", editable([], "SA")), ("b", editable(["a"], "BY"))])
    == [:remix_not_allowed(1, 0)]
}

test "an export is bound by its original's license" {
  expect conflicts_in([("a", editable([], "SA")), ("b", export_of("a", "Free"))])
    == [:remix_not_allowed(1, 0)]
}

test "a license can't be shed in two steps" {
  var table = copy licenses
  table["SA"] = Terms { ..licenses["SA"], remix_under: ["BY"] }
  steps = [("a", editable([], "SA")), ("b", editable(["a"], "BY")), ("c", editable(["b"], "Free"))]
  expect conflicts_in(steps[..2], table) == []
  expect conflicts_in(steps, table) == [:remix_not_allowed(2, 0)]
}

test "two licenses clash once, whichever of them says so" {
  files = [("a", editable([], "NC")), ("b", editable([], "SA")), ("c", editable([], "SA"))]
  expect conflicts_in(files) == [:licenses_clash(0, 1)]
  expect conflicts_in(files.reversed()) == [:licenses_clash(0, 2)]

  var mutual = copy licenses
  mutual["SA"] = Terms { ..licenses["SA"], never_with: ["NC"] }
  expect conflicts_in(files, mutual) == [:licenses_clash(0, 1)]
}
