import ./catalog { editable, export_of, licenses, stored }
import ./design { Attribution }

test "a bundle is withheld for any one problem, and only if it draws on that file" {
  files = stored(
    [
      ("box", editable([], "SA")),
      ("mesh", export_of("box", "SA")),
      ("relicensed", editable(["box"], "BY")),
      ("not_for_sale", editable([], "NC")),
      ("scan", Attribution { ..editable([], "SA"), editable: false }),
      ("promised", editable()),
    ],
    empty: ["promised"],
  )

  expect not plan_for(files, licenses, ["mesh", "box"]).is_withheld()
  for other in ["relicensed", "not_for_sale", "scan", "promised"] {
    plan = plan_for(files, licenses, ["mesh", other])
    expect plan.is_withheld() and plan.problem_count() == 1
  }
}
