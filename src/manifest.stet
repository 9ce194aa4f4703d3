// What a report lists for a choice of files, and how two such lists differ. A release keeps its
// manifest, to compare with today's.
import bytes { Bytes }
import json { Json }
import ./credits { author_key, Credit }
import ./plan { Plan }
import ./report { CreditView, Included, sentence_key, TermsView, WorkView }

// A credit has positions in `works`, which take far less room than ids would.
pub data Manifest {
  credits: List<Credit>,
  works: List<WorkView>,
  files: List<Included>,
  terms: List<TermsView>,
}

pub Manifest is Bytes

pub fn manifest_of(plan: Plan) -> Manifest {
  Manifest {
    credits: plan.credits.values(),
    works: report.works_in(plan),
    files: report.files_in(plan),
    terms: report.terms_in(plan),
  }
}

// What one manifest has and another lacks, in the order and the spelling of the first.
pub data Difference {
  credits: List<CreditView> = [],
  works: List<WorkView> = [],
  files: List<Included> = [],
  terms: List<TermsView> = [],
}

pub Difference is Json

pub fn Difference.is_empty(self) -> Bool {
  @credits.is_empty() and @works.is_empty() and @files.is_empty() and @terms.is_empty()
}

pub fn Manifest.without(self, other: Manifest) -> Difference {
  if self == other { return Difference {} }  // That's usual, and much quicker to find out.

  (works, files) = (Set.of(other.works), Set.of(other.files))
  Difference {
    credits: @credits_without(other),
    works: @works.filter(work => not works.has(work)),
    files: @files.filter(file => not files.has(file)),
    terms: @terms_without(other),
  }
}

fn Manifest.credits_without(self, other: Manifest) -> List<CreditView> {
  credited = other.works_by_author()
  @credits.filter_map(credit => {
    theirs = credited.get(author_key(credit.name))
    works = @ids_in(credit).filter(id => not (theirs is some(ids) and ids.has(id)))
    if works.is_empty() { none } else { CreditView { name: credit.name, works } }
  })
}

fn Manifest.ids_in(self, credit: Credit) -> List<Text> { credit.works.map(at => @works[at].id) }

// The ids of the works that each author is credited for, by `author_key`.
fn Manifest.works_by_author(self) -> Map<Text, Set<Text>> {
  var credited = Map<Text, Set<Text>>()
  for credit in @credits {
    credited.get_or_insert(author_key(credit.name), Set()).extend(@ids_in(credit))
  }

  credited
}

fn Manifest.terms_without(self, other: Manifest) -> List<TermsView> {
  @terms.filter_map(terms => {
    theirs = other.sentence_keys_under(terms.license)
    conditions = terms.conditions.filter(sentence => not theirs.has(sentence_key(sentence)))
    if conditions.is_empty() { none } else { TermsView { ..terms, conditions } }
  })
}

fn Manifest.sentence_keys_under(self, license: Str) -> Set<Text> {
  var keys = Set<Text>()
  for terms in @terms {
    if terms.license == license { keys.extend(terms.conditions.map(it => sentence_key(it))) }
  }

  keys
}
