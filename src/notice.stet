// The notice that travels with a download.
import ./plan { Plan }
import ./report

// Authors are only named in the credits, which refer to the works by number. So each appears once.
pub fn notice_for(plan: Plan) -> Text {
  proved require not plan.is_withheld()

  var text = "CREDITS\n"
  if plan.credits.is_empty() { text.add("None of these works asks for credit.\n") }
  for _, credit in plan.credits { text.add("{credit.name} {numbers(credit.works)}\n") }

  text.add("\nWORKS\n")
  for at, work in plan.lineage.works {
    text.add("{numbers([at])} {work.file.name}, under {work.license()}\n")
    if not work.parents.is_empty() { text.add("    Made from {numbers(work.parents)}\n") }
    if plan.packing.included.has(at) {
      text.add("    Included as {plan.path_of(at)}\n")
    } else {
      text.add("    Not included. Its id is {work.id}\n")
    }
  }

  text.add("\nSHARING CONDITIONS\n")
  for terms in report.terms_in(plan) {
    text.add("{terms.license}: {terms.title}\n")
    for condition in terms.conditions { text.add("    {condition}\n") }
  }

  text
}

// Refers to some works, as in "[1, 4]".
fn numbers(positions: [Size]) -> Text {
  "[{Set.of(positions).keys().sorted().map(at => "{at + 1}").join(", ")}]"
}
