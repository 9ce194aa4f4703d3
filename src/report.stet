// Puts a plan in words and ids, for a client to read.
import json { Json }
import ./conflicts { Conflict }
import ./lineage { Chains, Lineage, Work }
import ./plan { Plan }
import ./terms { is_license_id, Terms }

pub type Status = ready | withheld
pub data WorkView { id: Text, name: Text, license: Text }
pub data CreditView { name: Text, works: List<Text> }
pub data TermsView { license: Text, title: Text, conditions: List<Text> }

// `path` is where the file is in a download.
pub data Included { id: Text, path: Text }

pub type ProblemKind = remix_not_allowed | licenses_clash | missing_original | missing_content

// A chain starts at a chosen file, and goes by sources and originals to one that causes the
// problem. A clash has a chain for each of its two sides, and any other problem has one.
pub data Problem { kind: ProblemKind, message: Text, chains: List<List<WorkView>> }

pub data Report {
  status: Status,
  credits: List<CreditView>,
  files: List<Included>,
  terms: List<TermsView>,
  works: List<WorkView>,  // The whole ancestry, whether or not it's included.
  problem_count: Int,
  problems: List<Problem>,
}

pub Problem is Json
pub Report is Json

pub fn report_on(plan: Plan) -> Report {
  claim (result.status is :withheld) == plan.is_withheld()
  claim explains(result.problems, plan)

  works = plan.lineage.works
  Report {
    status: if plan.is_withheld() { :withheld } else { :ready },
    credits: plan.credits.map((_, credit) => {
      CreditView { name: credit.name, works: credit.works.map(at => works[at].id) }
    }),
    files: files_in(plan),
    terms: terms_in(plan),
    works: works_in(plan),
    problem_count: plan.problem_count(),
    problems: problems_in(plan),
  }
}

pub fn files_in(plan: Plan) -> List<Included> {
  claim every file in result {
    plan.lineage.position(file.id) is some(at)
      and plan.packing.included.has(at)
      and file.path == plan.path_of(at)
  }

  claim every at in plan.packing.included {
    any file in result { file.id == plan.lineage.works[at].id }
  }

  plan.packing.included.map(at => {
    Included { id: plan.lineage.works[at].id, path: plan.path_of(at) }
  })
}

pub fn works_in(plan: Plan) -> List<WorkView> {
  claim result.size == plan.lineage.works.size
    and every at, work in result { work.id == plan.lineage.works[at].id }

  plan.lineage.works.map(work => view(work))
}

fn view(work: Work) -> WorkView {
  WorkView { id: work.id, name: work.file.name, license: work.license() }
}

// ## Sharing conditions

// Each license in the ancestry, with all that it asks of whoever passes the bundle on.
pub fn terms_in(plan: Plan) -> List<TermsView> {
  plan.lineage.first_under_each_license().map(at => {
    license = plan.lineage.works[at].license()
    terms = plan.licenses[license]
    TermsView { license, title: terms.title, conditions: conditions_of(license, terms) }
  })
}

fn conditions_of(license: Str, terms: Terms) -> List<Text> {
  var conditions = List<Text>()
  if terms.requires_credit { conditions.push("Credit the authors.") }
  if terms.requires_source {
    conditions.push("Pass on the editable originals, of the work and of any remix.")
  }

  if terms.remix_under is some(others) {
    var allowed: List<Text> = [license]
    for other in others { allowed.push_unique(other) }
    conditions.push("Share a remix only under {allowed.join(" or ")}.")
  }

  for other in terms.never_with {
    conditions.push("Don't combine it with works under {other}.")
  }

  for condition in terms.conditions { conditions.push(condition) }
  conditions
}

// Two sentences say the same if they have the same key. That's the sentence itself, except that the
// licenses which a remix may have are put in order. Releases keep the sentences that they were made
// with, so rewording one above would put them out of date.
pub fn sentence_key(sentence: Str) -> Text {
  listed = sentence.strip_prefix("Share a remix only under ") else return sentence
  ids = (listed.strip_suffix(".") else return sentence).split_text(" or ")
  if not ids.all(id => is_license_id(id)) { return sentence }
  "Share a remix only under {ids.sorted().join(" or ")}."
}

// ## Problems

// One mistake early in a long ancestry can cause thousands of problems, each with a long chain. So
// the list ends once it has reached either of these.
const max_listed_problems = 100
const max_listed_steps = 10_000

type ProblemList { items: List<Problem> = [], steps: Int = 0 }

fn ProblemList.has_room(self) -> Bool {
  @items.size < max_listed_problems and @steps < max_listed_steps
}

fn ProblemList.add(edit self, take problem: Problem) {
  @steps += problem.chains.sum(chain => chain.size)
  @items.push(problem)
}

// Whether `chain` starts at a chosen file, and goes by sources and originals to the work at `end`.
spec fn shows_way_to(chain: [WorkView], plan: Plan, end: Size) -> Bool {
  traced = plan.lineage
  chain.size > 0
    and traced.position(chain[0].id) is some(start)
    and plan.chosen.has(start)
    and traced.position(chain[chain.size - 1].id) == end
    and every i in 1..chain.size {
      traced.position(chain[i - 1].id) is some(at)
        and traced.works[at].file.attribution.names(chain[i].id)
    }
}

spec fn shows_conflict(problem: Problem, plan: Plan, conflict: Conflict) -> Bool {
  match conflict {
    :remix_not_allowed(remix, ancestor) => problem.kind is :remix_not_allowed
      and problem.chains is [chain]
      and shows_way_to(chain, plan, ancestor)
      and any step in chain { plan.lineage.position(step.id) == remix }
    :licenses_clash(first, second) => problem.kind is :licenses_clash
      and problem.chains is [one, other]
      and shows_way_to(one, plan, first)
      and shows_way_to(other, plan, second)
  }
}

spec fn shows_one_of(problem: Problem, plan: Plan, missing: [Size]) -> Bool {
  problem.chains is [chain] and any at in missing { shows_way_to(chain, plan, at) }
}

// Whether it's one of the plan's problems, and its chains lead to what causes that.
spec fn is_real(problem: Problem, plan: Plan) -> Bool {
  match problem.kind {
    :remix_not_allowed | :licenses_clash => any conflict in plan.conflicts {
      shows_conflict(problem, plan, conflict)
    }
    :missing_original => shows_one_of(problem, plan, plan.packing.without_original)
    :missing_content => shows_one_of(problem, plan, plan.packing.without_content)
  }
}

// Whether these are all real, and a bundle that's withheld has at least one.
pub spec fn explains(problems: [Problem], plan: Plan) -> Bool {
  (problems.size > 0) == plan.is_withheld() and every problem in problems { is_real(problem, plan) }
}

pub fn problems_in(plan: Plan) -> List<Problem> {
  claim explains(result, plan)

  traced = plan.lineage
  chains = traced.chains_from(plan.chosen)
  var list = ProblemList {}
  for done, conflict in plan.conflicts {
    invariant list.is_sound(plan, done)

    if list.has_room() { list.add(explain(conflict, plan, chains)) }
  }

  for done, at in plan.packing.without_original {
    invariant list.is_sound(plan, plan.conflicts.size + done)

    if not list.has_room() { continue }
    list.add(Problem {
      kind: :missing_original,
      message: "{label(traced, at)} has to come with an editable original, and {why_no_original(traced.works[at])}.",
      chains: [steps(plan, chains.to(at))],
    })
  }

  for done, at in plan.packing.without_content {
    invariant list.is_sound(plan, plan.conflicts.size + plan.packing.without_original.size + done)

    if not list.has_room() { continue }
    list.add(Problem {
      kind: :missing_content,
      message: "{label(traced, at)} has to be included, and its contents haven't been uploaded.",
      chains: [steps(plan, chains.to(at))],
    })
  }

  list.items
}

// What's true of the list once it has been offered this many of the plan's problems.
spec fn ProblemList.is_sound(self, plan: Plan, offered: Int) -> Bool {
  (@items.size > 0) == (offered > 0)
    and (offered > 0 or @steps == 0)
    and every problem in @items { is_real(problem, plan) }
}

fn explain(conflict: Conflict, plan: Plan, chains: Chains) -> Problem {
  proved require plan.conflicts.has(conflict)
  proved require identical(chains.lineage, plan.lineage) and chains.chosen == plan.chosen
  claim shows_conflict(result, plan, conflict)

  traced = plan.lineage
  match conflict {
    :remix_not_allowed(remix, ancestor) => {
      onward = traced.chains_from([remix]).to(ancestor)
      Problem {
        kind: :remix_not_allowed,
        message: "{label(traced, remix)} descends from {label(traced, ancestor)}, whose license doesn't allow that one for a remix.",
        chains: [steps(plan, chains.to(remix) + onward[1..])],
      }
    }
    :licenses_clash(first, second) => Problem {
      kind: :licenses_clash,
      message: "{label(traced, first)} and {label(traced, second)} have licenses that can't be combined.",
      chains: [steps(plan, chains.to(first)), steps(plan, chains.to(second))],
    }
  }
}

fn why_no_original(work: Work) -> Str {
  match work.file.attribution.original {
    some(_) => "names an export that doesn't lead to one"
    none => "doesn't name one"
  }
}

fn label(traced: Lineage, at: Size) -> Text {
  "{traced.works[at].file.name} ({traced.works[at].license()})"
}

fn steps(plan: Plan, chain: [Size]) -> List<WorkView> {
  proved require chain.size > 0 and plan.lineage.is_path(plan.chosen, chain, chain[chain.size - 1])
  claim shows_way_to(result, plan, chain[chain.size - 1])
  claim every at in chain {
    any step in result { plan.lineage.position(step.id) == at }
  }

  chain.map(at => view(plan.lineage.works[at]))
}
