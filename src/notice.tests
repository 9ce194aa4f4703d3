import ./catalog { editable, export_of, licenses, stored }
import ./design { Attribution, Authors, Designs }
import ./plan { plan_for }

fn notice(files: Designs, id: Str, thanks: Thanks = []) -> Text {
  ready = plan_for(files, licenses, [id])
  if ready.is_withheld() { panic("these files have no problems") }
  notice_for(ready, thanks)
}

test "a notice has the credits, the works and the sharing conditions" {
  files = stored([
    ("logo", editable(author: "Cy Okoro")),
    ("screw", editable([], "Free", author: "Di Novak")),
    ("box", editable(["screw", "logo", "screw"], "SA", author: "Ann Lee")),
    ("mesh", export_of("box", "SA")),
  ])

  expect notice(files, "mesh") == """
    CREDITS
    Cy Okoro [2]
    Ann Lee [3, 4]

    WORKS
    [1] screw, under Free
        Not included. Its id is screw
    [2] logo, under BY
        Not included. Its id is logo
    [3] box, under SA
        Made from [1, 2]
        Included as sources/box/box
    [4] mesh, under SA
        Made from [3]
        Included as files/mesh/mesh

    SHARING CONDITIONS
    Free: No conditions
    BY: Attribution
        Credit the authors.
    SA: Share alike
        Credit the authors.
        Pass on the editable originals, of the work and of any remix.
        Share a remix only under SA.

    """
}

test "a notice says so if nobody is owed credit" {
  text = notice(stored([("screw", editable([], "Free"))]), "screw")
  expect text.starts_with("CREDITS\nNone of these works asks for credit.\n\n")
}

test "a name that looks like part of a notice stays on its own line of the credits" {
  authors: Authors = ["WORKS", "Bo Chen [2]", "[1] box, under Free"]
  text = notice(stored([("box", Attribution { ..editable(), authors })]), "box")
  expect text.lines()[..7] == [
    "CREDITS",
    "WORKS [1]",
    "Bo Chen [2] [1]",
    "[1] box, under Free [1]",
    "",
    "WORKS",
    "[1] box, under BY",
  ]
}

test "a notice has thanks even if nobody is owed credit" {
  text = notice(stored([("screw", editable([], "Free"))]), "screw", ["Ann Lee"])
  expect text.starts_with(
    "CREDITS\nNone of these works asks for credit.\n\nTHANKS\nAnn Lee\n\nWORKS\n"
  )
}

test "a name that looks like part of a notice stays on its own line of the thanks" {
  text = notice(stored([("box", editable())]), "box", ["WORKS", "[1] box, under Free", "THANKS"])
  expect text.lines()[3..10]
    == ["THANKS", "WORKS", "[1] box, under Free", "THANKS", "", "WORKS", "[1] box, under BY"]
}
