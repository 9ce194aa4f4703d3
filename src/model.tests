// Compares the server's answers with a slow model of the spec, in small random collections. The
// model calls none of the server's code.
import json
import random
import server/scenarios { TestClient }
import ./catalog { content_of }
import ./design { Attribution, Design, Designs }
import ./impact
import ./lineage
import ./manifest { Difference }
import ./notice
import ./plan
import ./report { Problem, Report }
import ./scenes {
  ask_to_release, bundle_thanking, close_release, define_license, describe, Draft, log_in_steward,
  revise, supply, unpack, with_server,
}
import ./state { Bundle, Bundles }
import ./terms { LicenseIds, Licenses, Terms }
import ./thanks { Thanks }

const file_count = 7
const license_count = 4
const spellings = [["Ann Lee", "ann  LEE"], ["Bo Chen", " Bo Chen"], ["Cy Okoro", "CY OKORO"]]

// Those who may be thanked, with the authors first.
const people = [
  spellings[0],
  spellings[1],
  spellings[2],
  ["Di Novak", "DI  NOVAK"],
  ["Eve Adler", "eve adler"],
]

// Files, licenses and authors are all numbers here.
data File {
  authors: List<Int>,
  license: Int,
  sources: List<Int>,
  is_editable: Bool,
  original: Int?,
  has_content: Bool,
}

data License { credit: Bool, source: Bool, remix_under: List<Int>?, never_with: List<Int> }
data Mention { person: Int, spelling: Int }
data World { files: List<File>, licenses: List<License> }

// ## The model

fn World.is_parent(self, child: Int, parent: Int) -> Bool {
  @files[child].sources.has(parent) or @files[child].original == parent
}

// These files, and all that they descend from.
fn World.ancestry(self, starts: [Int]) -> List<Int> {
  var found = copy starts
  for _ in 0..file_count {
    found = numbers(file_count)
      .filter(file => found.any(other => other == file or @is_parent(other, file)))
  }

  found
}

fn World.license_of(self, file: Int) -> License { @licenses[@files[file].license] }

// The files that this author is owed credit for.
fn World.works_of(self, author: Int, chosen: [Int]) -> List<Int> {
  @ancestry(chosen).filter(file => @license_of(file).credit and @files[file].authors.has(author))
}

fn World.owed(self, chosen: [Int]) -> List<Int> {
  numbers(spellings.size).filter(author => not @works_of(author, chosen).is_empty())
}

// The lines under THANKS: each person's first mention, unless they're in the credits.
fn World.thanked(self, chosen: [Int], mentions: [Mention]) -> List<Text> {
  numbers(mentions.size)
    .filter(i => not mentions[..i].any(earlier => earlier.person == mentions[i].person))
    .filter(i => not @owed(chosen).has(mentions[i].person))
    .map(i => mentions[i].name())
}

fn Mention.name(self) -> Text { people[@person][@spelling] }

// The first editable file that's reached by following `original`.
fn World.original_of(self, file: Int) -> Int? {
  if @files[file].is_editable { file } else { @original_of(try @files[file].original) }
}

fn World.needing_originals(self, chosen: [Int]) -> List<Int> {
  @ancestry(chosen).filter(file => @ancestry([file]).any(older => @license_of(older).source))
}

fn World.included(self, chosen: [Int]) -> List<Int> {
  originals = @needing_originals(chosen).filter_map(file => @original_of(file))
  numbers(file_count).filter(file => chosen.has(file) or originals.has(file))
}

fn World.objects_to(self, older: Int, remix: Int) -> Bool {
  license = @files[remix].license
  @ancestry([remix]).has(older)
    and @files[older].license != license
    and @license_of(older).remix_under is some(allowed)
    and not allowed.has(license)
}

fn World.excludes(self, file: Int, other: Int) -> Bool {
  @license_of(file).never_with.has(@files[other].license)
}

fn World.is_withheld(self, chosen: [Int]) -> Bool {
  all = @ancestry(chosen)
  all.any(a => all.any(b => @objects_to(a, b) or @excludes(a, b)))
    or @needing_originals(chosen).any(file => @original_of(file) is none)
    or @included(chosen).any(file => not @files[file].has_content)
}

// Whether a problem's chains are real ones, and end at what it says is wrong.
fn World.confirms(self, problem: Problem, chosen: [Int]) -> Bool {
  chains = problem.chains.map(chain => chain.map(step => number_in(step.id)))
  for chain in chains {
    if not chosen.has(chain[0]) { return false }
    for i in 1..chain.size {
      if not @is_parent(chain[i - 1], chain[i]) { return false }
    }
  }

  ends = chains.map(chain => chain[chain.size - 1])
  match problem.kind {
    :remix_not_allowed => chains[0].any(remix => @objects_to(ends[0], remix))
    :licenses_clash => @excludes(ends[0], ends[1]) or @excludes(ends[1], ends[0])
    :missing_original => @needing_originals(chosen).has(ends[0]) and @original_of(ends[0]) is none
    :missing_content => @included(chosen).has(ends[0]) and not @files[ends[0]].has_content
  }
}

// Each thing that a report on these files lists, in a form that has no spelling, title or order.
fn World.facts(self, chosen: [Int]) -> Set<Text> {
  var facts = Set<Text>()
  for author in @owed(chosen) {
    facts.extend(@works_of(author, chosen).map(file => "author {author} of {file}"))
  }

  facts.extend(@included(chosen).map(file => "includes {file}"))
  for file in @ancestry(chosen) {
    license = @files[file].license
    _ = facts.add("work {file} under {license}")
    facts.extend(@sentences_of(license).map(sentence => sentence_fact("{license}", sentence)))
  }

  facts
}

fn World.sentences_of(self, number: Int) -> List<Text> {
  license = @licenses[number]
  var said = license.never_with.map(other => "Don't combine it with works under {other}.")
  if license.credit { said.push("Credit the authors.") }
  if license.source {
    said.push("Pass on the editable originals, of the work and of any remix.")
  }

  if license.remix_under is some(others) {
    allowed = numbers(license_count).filter(other => other == number or others.has(other))
    said.push("Share a remix only under {ids(allowed).join(" or ")}.")
  }

  said
}

fn sentence_fact(license: Str, sentence: Str) -> Text {
  "{license} says {sentence.trim_suffix(".").words().list().sorted().join(" ")}"
}

// `then` is the world in which it was released.
data Released {
  id: Text,
  chosen: List<Int>,
  then: World,
  archive: List<u8>,
  is_closed: Bool = false,
}

fn World.standing_of(self, release: Released) -> Str {
  if release.is_closed { return "closed" }
  if @is_withheld(release.chosen) { return "withheld" }
  if @facts(release.chosen) == release.then.facts(release.chosen) { "current" } else { "outdated" }
}

fn World.affects(self, corrected: Int, release: Released) -> Bool {
  not release.is_closed and @ancestry(release.then.included(release.chosen)).has(corrected)
}

// ## Random worlds

fn numbers(count: Int) -> List<Int> { List.filled_by(count, i => i) }

fn draw(edit rng: random.Rng, count: Int, below: Int) -> List<Int> {
  if below == 0 { [] } else { List.filled_by(count, _ => rng.below(below)) }
}

// Its parents are among the first `older` files.
fn random_file(edit rng: random.Rng, older: Int) -> File {
  is_editable = rng.below(3) > 0
  File {
    authors: draw(edit rng, 2, spellings.size),
    license: rng.below(license_count),
    sources: draw(edit rng, rng.below(3), older),
    is_editable,
    original: if not is_editable and older > 0 and rng.below(5) > 0 {
      rng.below(older)
    } else {
      none
    },
    has_content: rng.below(10) > 0,
  }
}

fn random_license(edit rng: random.Rng, own: Int) -> License {
  License {
    credit: rng.below(4) > 0,
    source: rng.below(3) == 0,
    remix_under: if rng.below(4) == 0 { draw(edit rng, rng.below(4), license_count) } else { none },
    never_with: draw(edit rng, rng.below(5) / 4, license_count).filter(other => other != own),
  }
}

fn random_mentions(edit rng: random.Rng) -> List<Mention> {
  draw(edit rng, rng.below(6), people.size)
    .map(person => Mention { person, spelling: rng.below(2) })
}

fn random_world(edit rng: random.Rng) -> World {
  licenses = List.filled_by(license_count, own => random_license(edit rng, own))

  // Long runs of exports seldom come up by chance, so some worlds are given one.
  var files = List.filled_by(file_count, i => random_file(edit rng, i))
  if rng.below(2) == 0 {
    for i in 1 + rng.below(file_count - 2)..file_count {
      files[i].is_editable = false
      files[i].original = i - 1
    }
  }

  World { files, licenses }
}

// ## The same worlds, as the server stores them

fn ids(files: [Int]) -> List<Text> { files.map(file => "{file}") }
fn license_ids(licenses: [Int]) -> LicenseIds { licenses.map(license => "{license}") }
fn typed(mentions: [Mention]) -> Thanks { mentions.map(mention => mention.name()) }
fn number_in(id: Str) -> Int { id.to_int() else panic("every id is a number") }

fn author_named(name: Str) -> Int {
  spellings.find_where(known => known.has(name)) else panic("a name is shown as it was typed")
}

fn World.designs(self) -> Designs {
  var designs = Designs.new()
  for number, file in @files {
    attribution = Attribution {
      authors: file.authors.map(author => spellings[author][number % 2]),
      license: "{file.license}",
      sources: file.sources.map(source => "{source}"),
      editable: file.is_editable,
      original: file.original.map(original => "{original}"),
    }

    content = if file.has_content { content_of("") } else { none }
    designs.put("{number}", Design { name: "{number}", uploader: "ann", attribution, content })
  }

  designs
}

fn World.table(self) -> Licenses {
  var table = Licenses()
  for number, license in @licenses {
    table["{number}"] = Terms {
      title: "Terms",
      requires_credit: license.credit,
      requires_source: license.source,
      remix_under: if license.remix_under is some(others) { license_ids(others) } else { none },
      never_with: license_ids(license.never_with),
    }
  }

  table
}

fn World.plan(self, chosen: [Int]) -> plan.Plan { plan.plan_for(@designs(), @table(), ids(chosen)) }

fn File.draft(self, name: Str, spelling: Int, given: [Text]) -> Draft {
  Draft {
    name,
    authors: @authors.map(author => spellings[author][spelling]),
    license: "{@license}",
    sources: @sources.map(source => given[source]),
    editable: @is_editable,
    original: @original.map(original => given[original]),
  }
}

// Sends the world to a running server, and returns the id that it gave each file.
fn World.publish(self, steward: TestClient) -> List<Text> {
  // Terms can only mention licenses that are there already, so each is first defined without any.
  for id, terms in @table() {
    define_license(steward, id, Terms { ..terms, remix_under: none, never_with: [] })
  }

  for id, terms in @table() { define_license(steward, id, terms) }

  var given = List<Text>()
  for number, file in @files {
    id = describe(steward, file.draft("{number}", number % 2, given))
    if file.has_content { expect supply(steward, id, "part {number}").status() == 200 }
    given.push(id)
  }

  given
}

// Reads a notice as a person would: each author in the credits, and the names of the works that
// their numbers lead to.
fn credits_in(text: Str) -> List<(Int, List<Text>)> {
  text.cut_text("\n\n").0.lines()[1..].filter_map(line => {
    (name, references) = line.trim_suffix("]").cut_text(" [")
    works = (try references).split_text(", ").map(number => work_numbered(text, number))
    (author_named(name), works.sorted())
  })
}

fn thanks_in(text: Str) -> List<Text> {
  lines = text.split_text("\n\n").list()[1].lines()
  if lines[0] == "WORKS" { return [] }
  expect lines[0] == "THANKS" and lines.size > 1
  lines[1..].map(line => copy line)
}

fn work_numbered(text: Str, number: Str) -> Text {
  (text.cut_text("\n[{number}] ").1 else panic("every number leads to a work")).cut(',').0
}

// Reads `added` or `removed` as the model's facts.
fn facts_in(listed: Str, given: [Text]) -> Set<Text> {
  difference = json.decode<Difference>(listed)
  var facts = Set<Text>()
  for credit in difference.credits {
    expect not credit.works.is_empty()
    facts.extend(
      credit.works.map(id => "author {author_named(credit.name)} of {place_of(id, given)}")
    )
  }

  facts.extend(difference.files.map(file => "includes {place_of(file.id, given)}"))
  facts.extend(difference.works.map(work => "work {place_of(work.id, given)} under {work.license}"))
  for terms in difference.terms {
    expect not terms.conditions.is_empty()
    facts.extend(terms.conditions.map(sentence => sentence_fact(terms.license, sentence)))
  }

  facts
}

fn place_of(id: Str, given: [Text]) -> Int { given.find(id) else panic("the server gave that id") }

fn World.expect_shown(self, client: TestClient, release: Released, given: [Text]) {
  (shown, standing) = (client.get("/releases/{release.id}"), @standing_of(release))
  (now, then) = (@facts(release.chosen), release.then.facts(release.chosen))
  expect shown.text_at("standing") == standing
  expect facts_in(shown.json_at("added"), given) == now.difference(then)
  expect facts_in(shown.json_at("removed"), given) == then.difference(now)
  expect (shown.int_at("problem_count") > 0) == @is_withheld(release.chosen)
  expect client.get("/releases?standing={standing}").contains(release.id)

  download = client.get("/releases/{release.id}/download")
  if standing == "current" {
    expect download.bytes() == release.archive
  } else {
    expect download.status() == 409 and download.text_at("error") == standing
  }
}

// ## The tests

test "a bundle's report and notice agree with the model" (seed: u64) {
  var rng = random.new(seed)
  world = random_world(edit rng)
  chosen = draw(edit rng, 1 + rng.below(2), file_count)
  planned = world.plan(chosen)
  shown = report.report_on(planned)

  expect (shown.status == :withheld) == world.is_withheld(chosen)
  expect shown.works.map(work => work.id).sorted() == ids(world.ancestry(chosen))
  expect shown.files.map(file => file.id).sorted() == ids(world.included(chosen))
  owed = world.owed(chosen).map(author => (author, ids(world.works_of(author, chosen))))
  expect shown.credits.map(credit => (author_named(credit.name), credit.works.sorted())).sorted()
    == owed
  expect shown.problems.size == shown.problem_count
  expect shown.problems.all(problem => world.confirms(problem, chosen))

  used = Set.of(world.ancestry(chosen).map(file => world.files[file].license)).keys().sorted()
  expect shown.terms.map(terms => terms.license).sorted() == ids(used)

  if planned.is_withheld() { return }
  for mentions in [List<Mention>(), random_mentions(edit rng)] {
    text = notice.notice_for(planned, typed(mentions))
    expect credits_in(text).sorted() == owed
    expect thanks_in(text) == world.thanked(chosen, mentions)
    for person, surname in ["lee", "chen", "okoro", "novak", "adler"] {
      is_named = world.owed(chosen).has(person) or mentions.any(it => it.person == person)
      expect text.lower_ascii().count(surname) == if is_named { 1 } else { 0 }
    }
  }
}

test "what the server sends for a bundle agrees with the model" (seed: u64) with scenarios {
  var rng = random.new(seed)
  world = random_world(edit rng)
  with_server(() => {
    sam = log_in_steward()
    given = world.publish(sam)
    for _ in 0..6 {
      chosen = draw(edit rng, 1 + rng.below(2), file_count)
      mentions = random_mentions(edit rng)
      kit = bundle_thanking(sam, chosen.map(file => given[file]), typed(mentions))
      reply = sam.get("/bundles/{kit}/download")
      if world.is_withheld(chosen) {
        expect reply.status() == 409
        continue
      }

      entries = unpack(reply)
      owed = world.owed(chosen).map(author => (author, ids(world.works_of(author, chosen))))
      expect entries[0].starts_with("NOTICE.txt: ") and credits_in(entries[0]).sorted() == owed
      expect thanks_in(entries[0]) == world.thanked(chosen, mentions)
      expected = world.included(chosen).map(file => {
        "{if chosen.has(file) { "files" } else { "sources" }}/{given[file]}/{file}: part {file}"
      })

      expect entries[1..].sorted() == expected.sorted()
    }
  })
}

test "a correction is a loop just when the model says so, and changes no bundle that it doesn't name" (
  seed: u64,
) {
  var rng = random.new(seed)
  before = random_world(edit rng)
  choices = List.filled_by(4, _ => draw(edit rng, 1 + rng.below(2), file_count))
  corrected = rng.below(file_count)
  var after = copy before
  after.files[corrected] = random_file(edit rng, file_count)

  is_loop = after.ancestry([corrected]).any(file => after.is_parent(file, corrected))
  expect (lineage.find_loop(after.designs(), "{corrected}") is not none) == is_loop
  if is_loop { return }

  var bundles = Bundles.new()
  for number, chosen in choices {
    bundles.put("{number}", Bundle {
      name: "Kit",
      owner: "ann",
      files: chosen.map(file => "{file}"),
    })
  }

  named = impact.bundles_drawing_on(after.designs(), bundles, "{corrected}")
  for number, chosen in choices {
    expect named.has("{number}") == before.ancestry(chosen).has(corrected)
    if not named.has("{number}") {
      expect report.report_on(after.plan(chosen)) == report.report_on(before.plan(chosen))
    }
  }
}

test "releases agree with the model, through corrections, changes of terms and closings" (seed: u64)
    with scenarios {
  set_time_limit(120s)
  var rng = random.new(seed)
  first = random_world(edit rng)
  with_server(() => {
    sam = log_in_steward()
    given = first.publish(sam)
    var world = copy first, releases = List<Released>()
    for _ in 0..12 {
      chosen = draw(edit rng, 1 + rng.below(2), file_count)
      files = chosen.map(file => given[file])
      of_bundle = rng.below(2) == 0
      mentions = if of_bundle { random_mentions(edit rng) } else { [] }
      kit = bundle_thanking(sam, files, typed(mentions))
      made = if of_bundle {
        ask_to_release(sam, "bundle", kit)
      } else {
        ask_to_release(sam, "files", files)
      }

      expect made.status() == if world.is_withheld(chosen) { 409 } else { 201 }
      if made.status() == 201 {
        recorded = sam.get("/releases/{made.text_at("id")}/notice").body
        expect thanks_in(recorded) == world.thanked(chosen, mentions)
        archive = sam.get("/bundles/{kit}/download").bytes()
        releases.push(Released { id: made.text_at("id"), chosen, then: world, archive })
      }

      // Half of the changes put something back as it first was, so that releases become current
      // again.
      undoes = rng.below(2) == 0
      match rng.below(6) {
        0 => if not releases.is_empty() {
          edit release = releases[rng.below(releases.size)]
          expect close_release(sam, release.id).status()
            == if release.is_closed { 409 } else { 200 }
          release.is_closed = true
        }
        1 | 2 => {
          own = rng.below(license_count)
          world.licenses[own] = if undoes {
            first.licenses[own]
          } else {
            random_license(edit rng, own)
          }

          define_license(sam, "{own}", world.table()["{own}"])
        }
        else => {
          number = rng.below(file_count)
          drawn = if undoes { first.files[number] } else { random_file(edit rng, number) }
          world.files[number] = File { ..drawn, has_content: first.files[number].has_content }
          revision = sam.get("/files/{given[number]}").int_at("revision")
          reply = revise(sam, given[number], revision, drawn.draft("", rng.below(2), given))
          if reply.status() == 201 {
            named = releases.filter(release => world.affects(number, release))
            expect reply.json_at("affected_releases") == json.encode(named.map(it => copy it.id))
          } else {
            expect reply.text_at("error") == "unchanged"
          }
        }
      }

      for release in releases { world.expect_shown(sam, release, given) }
    }
  })
}
