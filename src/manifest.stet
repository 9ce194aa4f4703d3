// What a report lists for a choice of files, and how two such lists differ. A release keeps its
// manifest, to compare with today's.
import bytes { Bytes }
import json { Json }
import ./credits { author_key, Credit, owes }
import ./plan { Plan }
import ./report { CreditView, Included, sentence_key, TermsView, WorkView }

// A credit has positions in `works`, which take far less room than ids would.
pub data Manifest {
  credits: List<Credit>,
  works: List<WorkView>,
  files: List<Included>,
  terms: List<TermsView>,
}

pub Manifest is Bytes

// Whether it credits the author who has this `author_key` for the work `id`.
pub spec fn Manifest.has_credit(self, key: Text, id: Text) -> Bool {
  any credit in @credits { author_key(credit.name) == key and @is_for_work(credit, id) }
}

spec fn Manifest.is_for_work(self, credit: Credit, id: Text) -> Bool {
  any at in credit.works { at < @works.size and @works[at].id == id }
}

pub spec fn Manifest.includes(self, id: Text) -> Bool {
  any file in @files { file.id == id }
}

// Whether it has a sentence with this `sentence_key`, under this license.
pub spec fn Manifest.says(self, license: Text, key: Text) -> Bool {
  any terms in @terms { terms.license == license and has_sentence(terms, key) }
}

spec fn has_sentence(terms: TermsView, key: Text) -> Bool {
  any sentence in terms.conditions { sentence_key(sentence) == key }
}

spec fn Manifest.has_owed_credits(self, plan: Plan) -> Bool {
  traced = plan.lineage
  every key: Text {
    every id: Text {
      @has_credit(key, id)
        == (traced.position(id) is some(at) and owes(traced.works[at], key, plan.licenses))
    }
  }
}

// Whether its credits and its included files are exactly those that the plan's works call for.
pub spec fn Manifest.honors(self, plan: Plan) -> Bool {
  @has_owed_credits(plan) and every id: Text {
    @includes(id) == (plan.lineage.position(id) is some(at) and plan.packing.included.has(at))
  }
}

pub fn manifest_of(plan: Plan) -> Manifest {
  claim result.honors(plan)
  claim result.works == report.works_in(plan) and result.terms == report.terms_in(plan)

  listed = Manifest {
    credits: plan.credits.values(),
    works: report.works_in(plan),
    files: report.files_in(plan),
    terms: report.terms_in(plan),
  }

  proof keeps_the_credits(listed, plan)
  listed
}

proof fn keeps_the_credits(listed: Manifest, plan: Plan) {
  require identical(listed.credits, plan.credits.values())
  require listed.works.size == plan.lineage.works.size
  require every at, work in listed.works { work.id == plan.lineage.works[at].id }
  claim listed.has_owed_credits(plan)

  spec traced = plan.lineage
  prove every key: Text {
    every id: Text {
      if listed.has_credit(key, id) {
        traced.position(id) is some(at) and owes(traced.works[at], key, plan.licenses)
      }
    }
  }

  prove every key: Text {
    every at, work in traced.works {
      if owes(work, key, plan.licenses) { listed.has_credit(key, work.id) }
    }
  } by {
    prove plan.credits.get(key) is some(credit)
      and credit.works.has(at)
      and listed.credits.has(credit)
      and listed.is_for_work(credit, work.id)
  }
}

// What one manifest has and another lacks, in the order and the spelling of the first.
pub data Difference {
  credits: List<CreditView> = [],
  works: List<WorkView> = [],
  files: List<Included> = [],
  terms: List<TermsView> = [],
}

pub Difference is Json

pub fn Difference.is_empty(self) -> Bool {
  @credits.is_empty() and @works.is_empty() and @files.is_empty() and @terms.is_empty()
}

spec fn Manifest.has_credits_within(self, other: Manifest) -> Bool {
  every key: Text {
    every id: Text {
      if @has_credit(key, id) { other.has_credit(key, id) }
    }
  }
}

spec fn Manifest.has_terms_within(self, other: Manifest) -> Bool {
  every license: Text {
    every key: Text {
      if @says(license, key) { other.says(license, key) }
    }
  }
}

pub spec fn Manifest.is_within(self, other: Manifest) -> Bool {
  @has_credits_within(other)
    and (every work in @works { other.works.has(work) })
    and (every file in @files { other.files.has(file) })
    and @has_terms_within(other)
}

pub proof fn honor_alike(one: Manifest, other: Manifest, plan: Plan) {
  require one.is_within(other), other.is_within(one), other.honors(plan)
  claim one.honors(plan)
}

pub fn Manifest.without(self, other: Manifest) -> Difference {
  claim result.is_empty() == @is_within(other)

  if self == other { return Difference {} }  // That's usual, and much quicker to find out.

  (works, files) = (Set.of(other.works), Set.of(other.files))
  Difference {
    credits: @credits_without(other),
    works: @works.filter(work => not works.has(work)),
    files: @files.filter(file => not files.has(file)),
    terms: @terms_without(other),
  }
}

fn Manifest.credits_without(self, other: Manifest) -> List<CreditView> {
  claim result.is_empty() == @has_credits_within(other)

  credited = other.works_by_author()
  var lacking = List<CreditView>()
  for done, credit in @credits {
    invariant if lacking.is_empty() {
      every earlier in @credits[..done] {
        every id: Text {
          if @is_for_work(earlier, id) { other.has_credit(author_key(earlier.name), id) }
        }
      }
    } else {
      not @has_credits_within(other)
    }

    key = author_key(credit.name)
    theirs = credited.get(key)
    works = @ids_in(credit).filter(id => not (theirs is some(ids) and ids.has(id)))
    if not works.is_empty() {
      prove @has_credit(key, works[0]) and not other.has_credit(key, works[0])
      lacking.push(CreditView { name: credit.name, works })
    }
  }

  lacking
}

fn Manifest.ids_in(self, credit: Credit) -> List<Text> {
  claim every id: Text { result.has(id) == @is_for_work(credit, id) }

  credit.works.map(at => @works[at].id)
}

// The ids of the works that each author is credited for, by `author_key`.
fn Manifest.works_by_author(self) -> Map<Text, Set<Text>> {
  claim every key: Text {
    every id: Text {
      (result.get(key) is some(ids) and ids.has(id)) == @has_credit(key, id)
    }
  }

  var credited = Map<Text, Set<Text>>()
  for done, credit in @credits {
    invariant every key: Text {
      every id: Text {
        (credited.get(key) is some(ids) and ids.has(id)) == any earlier in @credits[..done] {
          author_key(earlier.name) == key and @is_for_work(earlier, id)
        }
      }
    }

    credited.get_or_insert(author_key(credit.name), Set()).extend(@ids_in(credit))
  }

  credited
}

fn Manifest.terms_without(self, other: Manifest) -> List<TermsView> {
  claim result.is_empty() == @has_terms_within(other)

  @terms.filter_map(terms => {
    theirs = other.sentence_keys_under(terms.license)
    conditions = terms.conditions.filter(sentence => not theirs.has(sentence_key(sentence)))
    if conditions.is_empty() { none } else { TermsView { ..terms, conditions } }
  })
}

fn Manifest.sentence_keys_under(self, license: Str) -> Set<Text> {
  claim every key: Text { result.has(key) == @says(license, key) }

  var keys = Set<Text>()
  for terms in @terms {
    if terms.license == license { keys.extend(terms.conditions.map(it => sentence_key(it))) }
  }

  keys
}
