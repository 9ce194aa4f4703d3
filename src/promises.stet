// What an author can count on, whichever files are stored and chosen. These are worded in terms of
// the stored rows, so they also cover how the steps of `plan_for` are joined.
import ./archive { archive_for }
import ./credits { author_key }
import ./design { Designs }
import ./lineage { draws_on, follows_every_chain, invents_no_ancestor, leads_to, Lineage }
import ./manifest { Manifest }
import ./packing { needs_original, original_of }
import ./plan { Plan }
import ./terms { Terms }
import ./thanks { Thanks }

spec fn terms_of(plan: Plan, files: Designs, id: Str) -> Terms? {
  plan.licenses.get((try files.row(id)).attribution.license)
}

// Whether the plan includes the stored file `id`, with its contents.
spec fn ships(plan: Plan, files: Designs, id: Str) -> Bool {
  plan.lineage.position(id) is some(at)
    and plan.packing.included.has(at)
    and files.row(id) is some(file)
    and file.content is not none
    and identical(plan.lineage.works[at].file, file)
}

// Whether `chain` goes from the stored file `id` to an editable one, by `original` alone. An
// editable file names no original, so that's the first one on the way.
spec fn leads_to_original(files: Designs, id: Text, chain: [Text]) -> Bool {
  chain.size > 0
    and chain[0] == id
    and files.row(chain[chain.size - 1])?.attribution.editable == true
    and every i in 1..chain.size {
      files.row(chain[i - 1])?.attribution.original is some(next) and next == chain[i]
    }
}

spec fn is_original_of(files: Designs, original: Text, id: Text) -> Bool {
  any chain: List<Text> {
    leads_to_original(files, id, chain) and chain[chain.size - 1] == original
  }
}

pub proof fn every_owed_author_is_credited_once(
  plan: Plan,
  files: Designs,
  chosen: [Text],
  chain: [Text],
  id: Text,
) {
  require plan.is_for(files, chosen)
  require leads_to(files, chosen, chain, id)
  require terms_of(plan, files, id)?.requires_credit == true

  spec credits = plan.credits
  claim files.row(id) is some(file) and every name in file.attribution.authors {
    credits.get(author_key(name)) is some(credit)
      and author_key(credit.name) == author_key(name)
      and plan.lineage.position(id) is some(at)
      and credit.works.has(at)
  }

  claim every key, credit in credits {
    every other_key, other in credits {
      key == other_key or author_key(credit.name) != author_key(other.name)
    }
  }

  follows_every_chain(plan.lineage, files, chain)
}

pub proof fn nobody_is_credited_for_anothers_work(plan: Plan, files: Designs, chosen: [Text]) {
  require plan.is_for(files, chosen)

  claim every _, credit in plan.credits {
    credit.works.size > 0 and every at in credit.works {
      plan.lineage.works.get(at) is some(work)
        and draws_on(files, chosen, work.id)
        and terms_of(plan, files, work.id)?.requires_credit == true
        and files.row(work.id) is some(file)
        and any name in file.attribution.authors { author_key(name) == author_key(credit.name) }
    }
  }
}

pub proof fn every_chosen_file_is_there(plan: Plan, files: Designs, chosen: [Text]) {
  require plan.is_for(files, chosen)
  claim plan.is_withheld() or every id in chosen { ships(plan, files, id) }
}

pub proof fn no_required_original_is_missing(
  plan: Plan,
  files: Designs,
  chosen: [Text],
  to_remix: [Text],
  remix: Text,
  to_ancestor: [Text],
  ancestor: Text,
) {
  require plan.is_for(files, chosen)
  require leads_to(files, chosen, to_remix, remix), leads_to(files, [remix], to_ancestor, ancestor)
  require terms_of(plan, files, ancestor)?.requires_source == true

  claim plan.is_withheld() or any original: Text {
    is_original_of(files, original, remix) and ships(plan, files, original)
  }

  follows_every_chain(plan.lineage, files, to_remix)
  follows_every_chain(plan.lineage, files, to_ancestor)
  originals_are_real(plan.lineage, files)
  if not plan.is_withheld() and plan.lineage.position(remix) is some(at) {
    prove needs_original(plan.lineage, plan.licenses, at)
    prove original_of(plan.lineage, at) is some(original)
      and ships(plan, files, plan.lineage.works[original].id)
  }
}

pub proof fn whatever_ships_is_in_the_archive(
  plan: Plan,
  thanks: Thanks,
  files: Designs,
  id: Text,
) {
  require not plan.is_withheld(), ships(plan, files, id)
  claim if archive_for(plan, thanks) returns archive {
    archive.has_entry(id, files.row(id)?.content)
  }
}

pub proof fn no_remix_breaks_an_ancestors_terms(
  plan: Plan,
  files: Designs,
  chosen: [Text],
  to_remix: [Text],
  remix: Text,
  to_ancestor: [Text],
  ancestor: Text,
) {
  require plan.is_for(files, chosen)
  require leads_to(files, chosen, to_remix, remix), leads_to(files, [remix], to_ancestor, ancestor)

  claim if not plan.is_withheld()
      and terms_of(plan, files, ancestor)?.remix_under is some(allowed) {
    files.row(remix) is some(newer)
      and files.row(ancestor) is some(older)
      and (newer.attribution.license == older.attribution.license
        or allowed.has(newer.attribution.license))
  }

  follows_every_chain(plan.lineage, files, to_remix)
  follows_every_chain(plan.lineage, files, to_ancestor)
}

pub proof fn no_two_licenses_clash(
  plan: Plan,
  files: Designs,
  chosen: [Text],
  to_one: [Text],
  one: Text,
  to_other: [Text],
  other: Text,
) {
  require plan.is_for(files, chosen)
  require leads_to(files, chosen, to_one, one), leads_to(files, chosen, to_other, other)

  claim if not plan.is_withheld() and terms_of(plan, files, one) is some(terms) {
    files.row(one) is some(first)
      and files.row(other) is some(second)
      and (first.attribution.license == second.attribution.license
        or not terms.never_with.has(second.attribution.license))
  }

  follows_every_chain(plan.lineage, files, to_one)
  follows_every_chain(plan.lineage, files, to_other)
}

// ## What an author can count on from a release that's current (standing.stet)

pub proof fn a_current_release_leaves_no_author_out(
  recorded: Manifest,
  today: Plan,
  files: Designs,
  chosen: [Text],
  chain: [Text],
  id: Text,
) {
  require today.is_for(files, chosen), recorded.honors(today)
  require leads_to(files, chosen, chain, id)
  require terms_of(today, files, id)?.requires_credit == true
  claim files.row(id) is some(file)
    and every name in file.attribution.authors { recorded.has_credit(author_key(name), id) }

  follows_every_chain(today.lineage, files, chain)
}

pub proof fn a_current_release_has_whatever_ships_today(
  recorded: Manifest,
  today: Plan,
  files: Designs,
  id: Text,
) {
  require recorded.honors(today), ships(today, files, id)
  claim recorded.includes(id)
}

// ## What a member can count on

// Whether the license of the stored file `id`, or of an ancestor, asks for its editable original.
spec fn owes_original(plan: Plan, files: Designs, id: Text) -> Bool {
  any ancestor: Text {
    draws_on(files, [id], ancestor) and terms_of(plan, files, ancestor)?.requires_source == true
  }
}

spec fn lacks_original(files: Designs, id: Text) -> Bool {
  every chain: List<Text> { not leads_to_original(files, id, chain) }
}

spec fn is_required(plan: Plan, files: Designs, chosen: [Text], id: Text) -> Bool {
  chosen.has(id) or any remix: Text {
    draws_on(files, chosen, remix)
      and owes_original(plan, files, remix)
      and is_original_of(files, id, remix)
  }
}

spec fn breaks_remix_under(plan: Plan, files: Designs, id: Text) -> Bool {
  files.row(id) is some(remix) and any ancestor: Text {
    draws_on(files, [id], ancestor)
      and files.row(ancestor)?.attribution.license != remix.attribution.license
      and terms_of(plan, files, ancestor)?.remix_under is some(allowed)
      and not allowed.has(remix.attribution.license)
  }
}

spec fn breaks_never_with(plan: Plan, files: Designs, chosen: [Text], id: Text) -> Bool {
  files.row(id) is some(file) and any other: Text {
    draws_on(files, chosen, other)
      and terms_of(plan, files, other) is some(terms)
      and terms.never_with.has(file.attribution.license)
  }
}

pub proof fn nothing_extra_is_included(plan: Plan, files: Designs, chosen: [Text]) {
  require plan.is_for(files, chosen)
  claim every at in plan.packing.included {
    is_required(plan, files, chosen, plan.lineage.works[at].id)
  }

  needs_are_real(plan, files, chosen)
  originals_are_real(plan.lineage, files)
}

pub proof fn no_bundle_is_withheld_without_cause(plan: Plan, files: Designs, chosen: [Text]) {
  require plan.is_for(files, chosen)
  claim if plan.is_withheld() {
    any id: Text {
      draws_on(files, chosen, id)
        and (breaks_remix_under(plan, files, id)
          or breaks_never_with(plan, files, chosen, id)
          or (owes_original(plan, files, id) and lacks_original(files, id))
          or (is_required(plan, files, chosen, id) and files.row(id)?.content is none))
    }
  }

  spec works = plan.lineage.works
  needs_are_real(plan, files, chosen)
  nothing_extra_is_included(plan, files, chosen)
  if plan.conflicts.first() is some(:remix_not_allowed(remix, ancestor)) {
    invents_no_ancestor(plan.lineage, files, remix, ancestor)
    prove breaks_remix_under(plan, files, works[remix].id)
  }

  if plan.packing.without_original.first() is some(at) {
    prove every chain: List<Text> { not leads_to_original(files, works[at].id, chain) } by {
      if leads_to_original(files, works[at].id, chain) {
        misses_no_original(plan.lineage, files, at, chain)
      }
    }
  }
}

proof fn needs_are_real(plan: Plan, files: Designs, chosen: [Text]) {
  require plan.is_for(files, chosen)
  claim every at, work in plan.lineage.works {
    if needs_original(plan.lineage, plan.licenses, at) { owes_original(plan, files, work.id) }
  }

  spec works = plan.lineage.works
  prove every at, work in works {
    every ancestor, older in works {
      if plan.lineage.descends(at, ancestor) { draws_on(files, [work.id], older.id) }
    }
  } by {
    invents_no_ancestor(plan.lineage, files, at, ancestor)
  }
}

// ## A lineage has the same originals as the stored files

proof fn misses_no_original(traced: Lineage, files: Designs, at: Size, chain: [Text]) {
  require traced.mirrors(files), at < traced.works.size
  require leads_to_original(files, traced.works[at].id, chain)
  claim original_of(traced, at) is not none
  decreases chain.size

  if chain.size > 1 and traced.position(chain[1]) is some(next) {
    misses_no_original(traced, files, next, chain[1..])
  }
}

proof fn originals_are_real(traced: Lineage, files: Designs) {
  require traced.mirrors(files)
  claim every at, work in traced.works {
    if original_of(traced, at) is some(original) {
      is_original_of(files, traced.works[original].id, work.id)
    }
  } by {
    is_real_way(traced, files, at)
  }
}

spec fn way_to_original(traced: Lineage, at: Int) -> List<Text> {
  decreases at

  work = traced.works.get(at) else return []
  id = work.file.attribution.original else return [work.id]
  next = traced.position(id) else return []
  [work.id] + way_to_original(traced, next)
}

proof fn is_real_way(traced: Lineage, files: Designs, at: Size) {
  require traced.mirrors(files), at < traced.works.size

  spec chain = way_to_original(traced, at)
  claim chain.size <= at + 1
  claim if original_of(traced, at) is some(original) {
    leads_to_original(files, traced.works[at].id, chain)
      and chain[chain.size - 1] == traced.works[original].id
  }

  decreases at

  if traced.works[at].file.attribution.original is some(id) and traced.position(id) is some(next) {
    is_real_way(traced, files, next)
  }
}
