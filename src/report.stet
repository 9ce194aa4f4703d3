// Puts a plan in words and ids, for a client to read.
import json { Json }
import ./conflicts { Conflict }
import ./lineage { Chains, Lineage, Work }
import ./plan { Plan }
import ./terms { Terms }

pub type Status = ready | withheld
pub data WorkView { id: Text, name: Text, license: Text }
pub data CreditView { name: Text, works: List<Text> }
pub data TermsView { license: Text, title: Text, conditions: List<Text> }

// `path` is where the file is in a download.
pub data Included { id: Text, path: Text }

pub type ProblemKind = remix_not_allowed | licenses_clash | missing_original | missing_content

// A chain starts at a chosen file, and goes by sources and originals to one that causes the
// problem. A clash has a chain for each of its two sides, and any other problem has one.
pub data Problem { kind: ProblemKind, message: Text, chains: List<List<WorkView>> }

pub data Report {
  status: Status,
  credits: List<CreditView>,
  files: List<Included>,
  terms: List<TermsView>,
  works: List<WorkView>,  // The whole ancestry, whether or not it's included.
  problem_count: Int,
  problems: List<Problem>,
}

pub Problem is Json
pub Report is Json

pub fn report_on(plan: Plan) -> Report {
  claim (result.status is :withheld) == plan.is_withheld()

  works = plan.lineage.works
  Report {
    status: if plan.is_withheld() { :withheld } else { :ready },
    credits: plan.credits.map((_, credit) => {
      CreditView { name: credit.name, works: credit.works.map(at => works[at].id) }
    }),
    files: plan.packing.included.map(at => Included { id: works[at].id, path: plan.path_of(at) }),
    terms: terms_in(plan),
    works: works.map(work => view(work)),
    problem_count: plan.problem_count(),
    problems: problems_in(plan),
  }
}

fn view(work: Work) -> WorkView {
  WorkView { id: work.id, name: work.file.name, license: work.license() }
}

// ## Sharing conditions

// Each license in the ancestry, with all that it asks of whoever passes the bundle on.
pub fn terms_in(plan: Plan) -> List<TermsView> {
  plan.lineage.first_under_each_license().map(at => {
    license = plan.lineage.works[at].license()
    terms = plan.licenses[license]
    TermsView { license, title: terms.title, conditions: conditions_of(license, terms) }
  })
}

fn conditions_of(license: Str, terms: Terms) -> List<Text> {
  var conditions = List<Text>()
  if terms.requires_credit { conditions.push("Credit the authors.") }
  if terms.requires_source {
    conditions.push("Pass on the editable originals, of the work and of any remix.")
  }

  if terms.remix_under is some(others) {
    var allowed: List<Text> = [license]
    for other in others { allowed.push_unique(other) }
    conditions.push("Share a remix only under {allowed.join(" or ")}.")
  }

  for other in terms.never_with {
    conditions.push("Don't combine it with works under {other}.")
  }

  for condition in terms.conditions { conditions.push(condition) }
  conditions
}

// ## Problems

// One mistake early in a long ancestry can cause thousands of problems, each with a long chain. So
// the list ends once it has reached either of these.
const max_listed_problems = 100
const max_listed_steps = 10_000

type ProblemList { items: List<Problem> = [], steps: Int = 0 }

fn ProblemList.add_if_room(edit self, describe: fn() -> Problem) {
  if @items.size >= max_listed_problems or @steps >= max_listed_steps { return }
  problem = describe()
  @steps += problem.chains.sum(chain => chain.size)
  @items.push(problem)
}

pub fn problems_in(plan: Plan) -> List<Problem> {
  traced = plan.lineage
  chains = traced.chains_from(plan.chosen)
  var list = ProblemList {}
  for conflict in plan.conflicts { list.add_if_room(() => explain(conflict, traced, chains)) }

  for at in plan.packing.without_original {
    list.add_if_room(() => Problem {
      kind: :missing_original,
      message: "{label(traced, at)} has to come with an editable original, and doesn't name one.",
      chains: [steps(traced, chains.to(at))],
    })
  }

  for at in plan.packing.without_content {
    list.add_if_room(() => Problem {
      kind: :missing_content,
      message: "{label(traced, at)} has to be included, and its contents haven't been uploaded.",
      chains: [steps(traced, chains.to(at))],
    })
  }

  list.items
}

fn explain(conflict: Conflict, traced: Lineage, chains: Chains) -> Problem {
  match conflict {
    :remix_not_allowed(remix, ancestor) => {
      onward = traced.chains_from([remix]).to(ancestor)
      Problem {
        kind: :remix_not_allowed,
        message: "{label(traced, remix)} descends from {label(traced, ancestor)}, whose license doesn't allow that one for a remix.",
        chains: [steps(traced, chains.to(remix) + onward[1..])],
      }
    }
    :licenses_clash(first, second) => Problem {
      kind: :licenses_clash,
      message: "{label(traced, first)} and {label(traced, second)} have licenses that can't be combined.",
      chains: [steps(traced, chains.to(first)), steps(traced, chains.to(second))],
    }
  }
}

fn label(traced: Lineage, at: Size) -> Text {
  "{traced.works[at].file.name} ({traced.works[at].license()})"
}

fn steps(traced: Lineage, chain: [Size]) -> List<WorkView> {
  chain.map(at => view(traced.works[at]))
}
