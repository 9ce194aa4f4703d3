// The notice that travels with a download.
import ./credits { author_key, Credits }
import ./lineage { Work }
import ./one_line { is_one_line }
import ./plan { Plan }
import ./report
import ./thanks { names_to_list, thanked, Thanks }

// A notice's parts, in order. thanks.stet keeps a thanked name from passing for one's heading.
pub table Section | heading: Str {
  credits         | "CREDITS"
  thanks          | "THANKS"
  works           | "WORKS"
  conditions      | "SHARING CONDITIONS"
}

const nobody = "None of these works asks for credit."

// How a notice refers to some works, as in "[1, 4]".
spec fn reference(positions: [Size]) -> [u8] {
  "[" + positions.map(at => signed_decimal(at + 1)).join(", ") + "]"
}

spec fn credit_lines(credits: Credits) -> [[u8]] {
  if credits.is_empty() { return [nobody] }
  credits.entry_list().map(entry => entry.value.name.bytes + " " + reference(entry.value.works))
}

// Whether a reader who goes from the first line to the first blank one finds just these credits.
pub spec fn lists_credits(notice: [u8], credits: Credits) -> Bool {
  (["CREDITS"] + credit_lines(credits) + [""]).is_prefix_of(notice.parts('\n'))
}

spec fn thanks_lines(names: [Text]) -> [[u8]] {
  if names.is_empty() { [] } else { ["THANKS"] + names.map(name => name.bytes) + [""] }
}

// Whether just these thanks come between the credits and the works.
pub spec fn lists_thanks(notice: [u8], credits: Credits, thanks: [Text]) -> Bool {
  (
    ["CREDITS"] + credit_lines(credits) + [""] + thanks_lines(thanked(thanks, credits)) + ["WORKS"]
  ).is_prefix_of(notice.parts('\n'))
}

// Whether some line is the name that has this key, alone or as a credit for some works.
pub spec fn has_line_for(notice: [u8], key: Text) -> Bool {
  any name: Text {
    author_key(name) == key
      and (notice.parts('\n').has(name.bytes)
        or any works: List<Size> { notice.parts('\n').has(name.bytes + " " + reference(works)) })
  }
}

pub proof fn everyone_thanked_is_named(notice: [u8], plan: Plan, thanks: [Text], name: Text) {
  require lists_thanks(notice, plan.credits, thanks), thanks.has(name)
  claim has_line_for(notice, author_key(name))
}

// Whether each work is there under the number by which the credits refer to it.
pub spec fn numbers_works(notice: [u8], works: [Work]) -> Bool {
  every at, work in works {
    notice.contains("\n[" + signed_decimal(at + 1) + "] " + work.file.name + ", under ")
  }
}

// Authors who are owed credit are only named in the credits, which refer to the works by number. So
// each appears once.
pub fn notice_for(plan: Plan, thanks: Thanks) -> Text {
  proved require not plan.is_withheld()
  claim lists_credits(result, plan.credits)
  claim lists_thanks(result, plan.credits, thanks)
  claim numbers_works(result, plan.lineage.works)

  prove every _, credit in plan.credits { not credit.name.has('\n') } by {
    has_no_break(credit.name)
  }

  [people_sections(plan.credits, thanks), works_section(plan), conditions_section(plan)].join("\n")
}

fn people_sections(credits: Credits, thanks: Thanks) -> Text {
  proved require every _, credit in credits { not credit.name.has('\n') }
  claim result.parts('\n')
    == ["CREDITS"] + credit_lines(credits) + [""] + thanks_lines(thanked(thanks, credits))

  names = names_to_list(thanks, credits)
  if names.is_empty() { return credits_section(credits) }

  prove every name in names { not name.has('\n') } by { has_no_break(name) }
  [credits_section(credits), section(Section.thanks.heading, names)].join("\n")
}

fn credits_section(credits: Credits) -> Text {
  proved require every _, credit in credits { not credit.name.has('\n') }
  claim result.parts('\n') == ["CREDITS"] + credit_lines(credits) + [""]

  var lines = credits.map((_, credit) => "{credit.name} {numbers(credit.works)}")
  if credits.is_empty() { lines.push(nobody) }
  section(Section.credits.heading, lines)
}

fn section(title: Str, lines: [Text]) -> Text {
  proved require not title.has('\n') and every line in lines { not line.has('\n') }
  claim result.parts('\n') == [title] + lines + [""]

  var text = "{title}\n"
  for done, line in lines {
    invariant text.ends_with("\n")
      and text.bytes[..text.size - 1].parts('\n') == [title] + lines[..done]

    proof parts_join(text.bytes[..text.size - 1], '\n', line)
    text.add("{line}\n")
  }

  proof parts_join(text.bytes[..text.size - 1], '\n', "")
  text
}

fn works_section(plan: Plan) -> Text {
  claim result.parts('\n')[0] == "WORKS"
  claim numbers_works(result, plan.lineage.works)

  var text = "{Section.works.heading}\n"
  for at, work in plan.lineage.works {
    invariant text.starts_with("WORKS\n")
    invariant text.ends_with("\n") and numbers_works(text, plan.lineage.works[..at])

    text.add("[{at + 1}] {work.file.name}, under {work.license()}\n")
    parents = Set.of(work.parents).keys().sorted()
    if not parents.is_empty() { text.add("    Made from {numbers(parents)}\n") }
    if plan.packing.included.has(at) {
      text.add("    Included as {plan.path_of(at)}\n")
    } else {
      text.add("    Not included. Its id is {work.id}\n")
    }
  }

  proof parts_join("WORKS", '\n', text.bytes[6..])
  text
}

fn conditions_section(plan: Plan) -> Text {
  var text = "{Section.conditions.heading}\n"
  for terms in report.terms_in(plan) {
    text.add("{terms.license}: {terms.title}\n")
    for condition in terms.conditions { text.add("    {condition}\n") }
  }

  text
}

fn numbers(positions: [Size]) -> Text {
  claim result == reference(positions)
  claim not result.has('\n')

  "[{positions.map(at => "{at + 1}").join(", ")}]"
}

proof fn has_no_break(text: Str) {
  require is_one_line(text)
  claim not text.has('\n')

  prove every at in 0..text.size { text[at] != '\n' } by {
    if text[at] == '\n' { utf8_chars_join(text.bytes[..at], text.bytes[at..]) }
  }
}
