// The list of releases. A standing is worked out from a whole ancestry, which may be of any size.
// So the list says `unknown` of a release that's too large to compare, and ends a page early once
// it has done enough work.
import json { Json }
import server/http { Request }
import server/verbs { Verbs }
import ./access { Member }
import ./choices { plan_today }
import ./design { Designs }
import ./manifest { Manifest }
import ./paging { Listing, Wanted }
import ./patience { with_retries }
import ./standing { compare, is_current, records, Standing }
import ./state { Choice, database, Release, State }

pub fn add_routes(edit router: http.Router<Text>) { router.read("GET /releases", list) }

// ## An entry

// A `Standing`, or `unknown` if the release is too large to compare.
pub type ListedStanding = closed | withheld | outdated | current | unknown

pub table as_listed(standing: Standing) -> ListedStanding {
  :closed   => :closed
  :withheld => :withheld
  :outdated => :outdated
  :current  => :current
}

pub data ClosingView { member: Text, at: Moment, reason: Text }

pub data Summary {
  id: Text,
  name: Text,
  place: Text,
  owner: Text,
  at: Moment,
  files: Choice,
  closed: ClosingView?,
  standing: ListedStanding,
}

pub Summary is Json { writes_null = true }

pub fn summary(id: Str, release: Release, standing: ListedStanding) -> Summary {
  Release { name, place, owner, at, files, .. } = release
  closed = release.closed.map(it => ClosingView { member: it.member, at: it.at, reason: it.reason })
  Summary { id, name, place, owner, at, files, closed, standing }
}

// ## When a release is unknown

// The list measures all of its work in names. An author's name counts once for each file that gives
// it, and an ancestry is only compared if it has up to this many.
const max_compared_names = 20_000

// A file takes more to work through than its one author would, since it may have many sources.
const min_names_per_file = 2

// No ancestry within the limit has a notice this large. A work and two credits take at most 1,222
// bytes, and a full table of terms takes under 4 MB.
const max_compared_notice = 16 << 20

// `names` is about how many were gone through to find the standing.
data Glance { standing: ListedStanding, names: Int }

// An open release is unknown if its ancestry has over `max_names`, or had when it was released. So
// this takes little time and memory, whatever their size.
fn glance_at(state: State, id: Str, release: Release, max_names: Int) -> Glance {
  claim (result.standing is :closed) == (release.closed is not none)
  claim if result.standing is :current { is_current(state, id, release) }

  if release.closed is not none { return Glance { standing: :closed, names: 0 } }

  too_large = Glance { standing: :unknown, names: max_names }
  if release.notice_size > max_compared_notice { return too_large }
  names_now = count_names(state.files, release.files, max_names) else return too_large
  recorded = state.recordings.manifest(id)
  names_then = fewest_names(recorded)
  if names_then > max_names { return too_large }

  checkup = compare(recorded, plan_today(state, release.files), is_closed: false)
  prove if checkup.standing is :current { records(state, id, checkup.today) }
  Glance { standing: as_listed(checkup.standing), names: max(names_then, names_now) }
}

// The names of the stored files `ids` and their ancestors. It's none past `limit`, and looks no
// further.
pub fn count_names(files: Designs, ids: [Text], limit: Int) -> Int? {
  var found = Set.of(ids), waiting = found.keys(), names = 0
  while waiting.pop() is some(id) {
    file = files.get(id) else panic("a file is never removed")
    names += max(file.attribution.authors.size, min_names_per_file)
    if names > limit { return none }

    for parent in file.attribution.parents() {
      if found.add(parent) { waiting.push(parent) }
    }
  }

  names
}

// The fewest names that the recorded works can have had. A manifest only keeps those that it
// credits.
fn fewest_names(recorded: Manifest) -> Int {
  max(recorded.works.size * min_names_per_file, recorded.credits.sum(credit => credit.works.size))
}

// ## A page

data Filter is http.Query { owner: Text?, standing: Standing? }

// A release whose standing is unknown may need its owner's attention, so it's listed with those
// that do.
fn Filter.allows(self, standing: ListedStanding) -> Bool {
  wanted = @standing else return true
  if standing is :unknown { wanted is :outdated | :withheld } else { standing == as_listed(wanted) }
}

// A page ends early once it has looked at this many releases, or gone through as many names as one
// of them may have.
const max_releases_per_page = 1_000

// Even a release that isn't compared may have a large row, since that lists its originals. Reading
// one of those counts as much as going through a name.
fn names_for_row(release: Release) -> Int { release.originals.size }

fn list(_: Member, request: Request, wanted: Wanted, filter: Filter) -> Listing<Summary> {
  with_retries(() => database.read(request, state => {
    page_of(state, wanted, filter, max_releases_per_page, max_compared_names)
  }))
}

spec fn Summary.is_true_if_current(self, state: State) -> Bool {
  @standing is not :current
    or (state.releases.row(@id) is some(release) and is_current(state, @id, release))
}

// `next` is the id of the last release that was looked at, whether or not it's listed.
fn page_of(
  state: State,
  wanted: Wanted,
  filter: Filter,
  max_releases: Int,
  max_names: Int,
) -> Listing<Summary> {
  claim every item in result.items { item.is_true_if_current(state) }

  // As in other lists, a cursor that was never given out gets the first page.
  from = if state.releases.has(wanted.from) { wanted.from[..] } else { "" }
  ids = match filter.owner {
    some(owner) =>
      state.releases.all_with_key(it => it.owner, owner).after(from).limit(max_releases + 1).keys()
    none => state.releases.all().after(from).limit(max_releases + 1).keys()
  }

  var items = List<Summary>(), names = 0
  for done, id in ids {
    if items.size == wanted.limit or done == max_releases or names >= max_names {
      return Listing { items, next: ids[done - 1] }
    }

    release = state.releases.get(id) else panic("it has just been found")
    names += names_for_row(release)
    if release.closed is none and filter.standing == :closed { continue }

    glance = glance_at(state, id, release, max_names)
    names += glance.names
    if filter.allows(glance.standing) { items.push(summary(id, release, glance.standing)) }
  }

  Listing { items, next: none }
}
