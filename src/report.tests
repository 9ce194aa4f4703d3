import ./catalog { editable, export_of, licenses, stored }
import ./design { Attribution }
import ./plan { plan_for }

// Each problem on a line, with its kind and its chains.
fn outline(report: Report) -> List<Text> {
  report.problems.map(problem => {
    chains = problem.chains.map(chain => chain.map(step => step.id).join(" > "))
    "{problem.kind.name}: {chains.join(" | ")}"
  })
}

test "each kind of problem comes with the chain that causes it" {
  files = stored(
    [
      ("scan", Attribution { ..editable([], "SA"), editable: false }),
      ("box", editable(["scan"], "SA")),
      ("lid", editable(["box"], "BY")),
      ("lid_mesh", export_of("lid", "SA")),
      ("logo", editable([], "NC")),
      ("label", editable(["logo"])),
    ],
    empty: ["box"],
  )

  report = report_on(plan_for(files, licenses, ["lid_mesh", "label"]))
  expect report.status == :withheld and report.problem_count == 4
  expect outline(report) == [
    "remix_not_allowed: lid_mesh > lid > box",  // It stops at the nearest ancestor that objects.
    "licenses_clash: lid_mesh > lid > box > scan | label > logo",
    "missing_original: lid_mesh > lid > box > scan",
    "missing_content: lid_mesh > lid > box",
  ]
  expect report.problems[0].message
    == "lid (BY) descends from box (SA), whose license doesn't allow that one for a remix."
}

test "the conditions of an ancestor's license are passed on" {
  files = stored([("logo", editable([], "NC")), ("label", editable(["logo"], "Free"))])
  report = report_on(plan_for(files, licenses, ["label"]))
  expect report.status == :ready and report.terms.map(terms => terms.license) == ["NC", "Free"]
  expect report.terms[0].conditions
    == ["Credit the authors.", "Don't combine it with works under SA.", "Don't sell it."]
}

test "a long list of problems is cut short, and still counted" {
  ids = List.filled_by(150, i => "{i}")
  files = stored(ids.map(id => (id[..], editable())), empty: ids.map(id => id[..]))
  report = report_on(plan_for(files, licenses, ids))
  expect report.problem_count == 150 and report.problems.size == 100
}

test "a list of problems also ends once its chains have 10,000 steps" {
  // Each scan is a remix of the one before and lacks an original, so the oldest has a chain of
  // 1,000.
  ids = List.filled_by(1_000, i => "{i}")
  scans = List.filled_by(ids.size, i => {
    (
      ids[i][..],
      Attribution { ..editable(if i > 0 { [ids[i - 1]] } else { [] }, "SA"), editable: false },
    )
  })

  report = report_on(plan_for(stored(scans), licenses, ["999"]))
  expect report.problem_count == 1_000
  expect report.problems.map(problem => problem.chains[0].size)
    == List.filled_by(11, i => 1_000 - i)
}
