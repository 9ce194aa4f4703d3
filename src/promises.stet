// What an author can count on, whichever files are stored and chosen. These are worded in terms of
// the stored rows, so they also cover how the steps of `plan_for` are joined.
import ./credits { author_key }
import ./design { Designs }
import ./lineage { draws_on, follows_every_chain, leads_to }
import ./plan { Plan }
import ./terms { Terms }

spec fn terms_of(plan: Plan, files: Designs, id: Str) -> Terms? {
  plan.licenses.get((try files.row(id)).attribution.license)
}

// Whether the plan includes the stored file `id`, with its contents.
spec fn ships(plan: Plan, files: Designs, id: Str) -> Bool {
  plan.lineage.position(id) is some(at)
    and plan.packing.included.has(at)
    and files.row(id) is some(file)
    and file.content is not none
    and identical(plan.lineage.works[at].file, file)
}

pub proof fn every_owed_author_is_credited_once(
  plan: Plan,
  files: Designs,
  chosen: [Text],
  chain: [Text],
  id: Text,
) {
  require plan.is_for(files, chosen)
  require leads_to(files, chosen, chain, id)
  require terms_of(plan, files, id)?.requires_credit == true

  spec credits = plan.credits
  claim files.row(id) is some(file) and every name in file.attribution.authors {
    credits.get(author_key(name)) is some(credit)
      and author_key(credit.name) == author_key(name)
      and plan.lineage.position(id) is some(at)
      and credit.works.has(at)
  }

  claim every key, credit in credits {
    every other_key, other in credits {
      key == other_key or author_key(credit.name) != author_key(other.name)
    }
  }

  follows_every_chain(plan.lineage, files, chain)
}

pub proof fn nobody_is_credited_for_anothers_work(plan: Plan, files: Designs, chosen: [Text]) {
  require plan.is_for(files, chosen)

  claim every _, credit in plan.credits {
    credit.works.size > 0 and every at in credit.works {
      plan.lineage.works.get(at) is some(work)
        and draws_on(files, chosen, work.id)
        and terms_of(plan, files, work.id)?.requires_credit == true
        and files.row(work.id) is some(file)
        and any name in file.attribution.authors { author_key(name) == author_key(credit.name) }
    }
  }
}

pub proof fn every_chosen_file_is_there(plan: Plan, files: Designs, chosen: [Text]) {
  require plan.is_for(files, chosen)
  claim plan.is_withheld() or every id in chosen { ships(plan, files, id) }
}

pub proof fn no_required_original_is_missing(
  plan: Plan,
  files: Designs,
  chosen: [Text],
  to_remix: [Text],
  remix: Text,
  to_ancestor: [Text],
  ancestor: Text,
) {
  require plan.is_for(files, chosen)
  require leads_to(files, chosen, to_remix, remix), leads_to(files, [remix], to_ancestor, ancestor)
  require terms_of(plan, files, ancestor)?.requires_source == true

  claim plan.is_withheld()
    or (files.row(remix) is some(file)
      and if file.attribution.editable {
        ships(plan, files, remix)
      } else {
        file.attribution.original is some(original)
          and files.row(original)?.attribution.editable == true
          and ships(plan, files, original)
      })

  follows_every_chain(plan.lineage, files, to_remix)
  follows_every_chain(plan.lineage, files, to_ancestor)
}

pub proof fn no_remix_breaks_an_ancestors_terms(
  plan: Plan,
  files: Designs,
  chosen: [Text],
  to_remix: [Text],
  remix: Text,
  to_ancestor: [Text],
  ancestor: Text,
) {
  require plan.is_for(files, chosen)
  require leads_to(files, chosen, to_remix, remix), leads_to(files, [remix], to_ancestor, ancestor)

  claim if not plan.is_withheld()
      and terms_of(plan, files, ancestor)?.remix_under is some(allowed) {
    files.row(remix) is some(newer)
      and files.row(ancestor) is some(older)
      and (newer.attribution.license == older.attribution.license
        or allowed.has(newer.attribution.license))
  }

  follows_every_chain(plan.lineage, files, to_remix)
  follows_every_chain(plan.lineage, files, to_ancestor)
}

pub proof fn no_two_licenses_clash(
  plan: Plan,
  files: Designs,
  chosen: [Text],
  to_one: [Text],
  one: Text,
  to_other: [Text],
  other: Text,
) {
  require plan.is_for(files, chosen)
  require leads_to(files, chosen, to_one, one), leads_to(files, chosen, to_other, other)

  claim if not plan.is_withheld() and terms_of(plan, files, one) is some(terms) {
    files.row(one) is some(first)
      and files.row(other) is some(second)
      and (first.attribution.license == second.attribution.license
        or not terms.never_with.has(second.attribution.license))
  }

  follows_every_chain(plan.lineage, files, to_one)
  follows_every_chain(plan.lineage, files, to_other)
}
