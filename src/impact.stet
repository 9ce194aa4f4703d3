// Follows a file forward, to the bundles and releases that a correction to it affects.
import ./design { Designs }
import ./lineage { draws_on, is_chain, leads_to }
import ./state { Bundles, Holdings, Release, Releases }

// The ids of the bundles that hold this file or anything that descends from it, oldest first.
pub fn bundles_drawing_on(files: Designs, bundles: Bundles, id: Text) -> List<Text> {
  claim every bundle_id: Text {
    every chain: List<Text> {
      if bundles.row(bundle_id) is some(bundle)
          and chain.size > 0
          and is_chain(files, chain)
          and chain[chain.size - 1] == id
          and (any first in bundle.files { first == chain[0] }) {
        result.has(bundle_id)
      }
    }
  }

  claim every bundle_id in result {
    bundles.row(bundle_id) is some(bundle)
      and any file in bundle.files { draws_on(files, [file], id) }
  }

  descendants = with_descendants(files, id)
  holding_any(bundles, descendants).keys().sorted()
}

fn holding_any(bundles: Bundles, ids: Set<Text>) -> Set<Text> {
  claim every bundle_id: Text {
    if bundles.row(bundle_id) is some(bundle) and (any id in bundle.files { ids.has(id) }) {
      result.has(bundle_id)
    }
  }

  claim every bundle_id in result {
    bundles.row(bundle_id) is some(bundle) and any id in bundle.files { ids.has(id) }
  }

  var found = Set<Text>()
  for id in ids {
    invariant every bundle_id: Text {
      if bundles.row(bundle_id) is some(bundle)
          and (any done in bundle.files { ids.has(done) and not _rest.has(done) }) {
        found.has(bundle_id)
      }
    }

    found.extend(bundles.all_with_key(it => it.file, id).keys())
  }

  found
}

// Whether each release can be found from every file that it holds.
pub spec fn finds_every_release(holdings: Holdings, releases: Releases) -> Bool {
  every id: Text {
    every file: Text {
      if releases.row(id) is some(release) and release.holds(file) {
        holdings.row((file, id)) is not none
      }
    }
  }
}

// Whether the release is open, and holds the file `id` or anything that descends from it.
pub spec fn is_affected(files: Designs, releases: Releases, release_id: Text, id: Text) -> Bool {
  releases.row(release_id) is some(release)
    and release.closed is none
    and any file: Text { release.holds(file) and draws_on(files, [file], id) }
}

// The ids of the open releases that hold this file or anything that descends from it, oldest first.
pub fn releases_drawing_on(
  files: Designs,
  releases: Releases,
  holdings: Holdings,
  id: Text,
) -> List<Text> {
  claim every release_id in result { is_affected(files, releases, release_id, id) }
  claim if finds_every_release(holdings, releases) {
    every release_id: Text {
      if is_affected(files, releases, release_id, id) { result.has(release_id) }
    }
  }

  if releases.size() == 0 { return [] }

  descendants = with_descendants(files, id)
  proof has_every_descendant(files, descendants, id)
  var found = List<Text>()
  for candidate in candidates(releases, holdings, descendants) {
    if releases.read(candidate, release => is_open_with_any(release, descendants)) == true {
      found.push(candidate)
    }
  }

  found
}

// A release comes up again for each of its files. Past this, it's quicker to try every release.
const max_holdings_per_release = 8

// Some releases, oldest first, which include all that hold any of these files.
fn candidates(releases: Releases, holdings: Holdings, ids: Set<Text>) -> List<Text> {
  claim every release: Text {
    if releases.row(release) is not none
        and (any id in ids { holdings.row((id, release)) is not none }) {
      result.has(release)
    }
  }

  var found = Set<Text>(), room = releases.size() * max_holdings_per_release
  for id in ids {
    invariant every release: Text {
      if any done in ids {
        not _rest.has(done) and holdings.row((done, release)) is not none
      } {
        found.has(release)
      }
    }

    keys = holdings.all().under(id).keys()
    room -= keys.size
    if room < 0 { return releases.all().keys() }
    found.extend(keys.map(key => key.1))
  }

  found.keys().sorted()
}

fn is_open_with_any(release: Release, ids: Set<Text>) -> Bool {
  claim result == (release.closed is none and any id in ids { release.holds(id) })

  release.closed is none
    and (release.files.any(id => ids.has(id)) or release.originals.any(id => ids.has(id)))
}

spec fn has_children_of(found: Set<Text>, files: Designs, parent: Text) -> Bool {
  every child: Text {
    if files.row(child) is some(file) and file.attribution.names(parent) { found.has(child) }
  }
}

proof fn has_every_descendant(files: Designs, found: Set<Text>, id: Text) {
  require found.has(id), every parent in found { has_children_of(found, files, parent) }
  claim every file: Text {
    if draws_on(files, [file], id) { found.has(file) }
  }
}

fn with_descendants(files: Designs, id: Text) -> Set<Text> {
  claim result.has(id) and every parent in result { has_children_of(result, files, parent) }
  claim every other in result { draws_on(files, [other], id) }

  var found = Set.of([id]), waiting: List<Text> = [id]
  prove leads_to(files, [id], waiting, id)
  while waiting.pop() is some(parent) {
    invariant every other in found { waiting.has(other) or has_children_of(found, files, other) }

    children = children_of(files, parent)
    spec (was_found, was_waiting) = (found, waiting)
    for child in children {
      invariant every other in was_found { found.has(other) }
      invariant every other in was_waiting { waiting.has(other) }
      invariant every other in found { was_found.has(other) or waiting.has(other) }
      invariant every other in found { has_short_chain(files, other, id, found.size) }

      proof child_has_chain(files, child, parent, id, found.size)
      if found.add(child) { waiting.push(child) }
    }
  }

  found
}

fn children_of(files: Designs, parent: Text) -> List<Text> {
  claim every child: Text {
    result.has(child) == (files.row(child) is some(file) and file.attribution.names(parent))
  }

  files.all_with_key(it => it.parent, parent).keys()
}

// The limit shows that a chain with one more file still fits in a list.
spec fn has_short_chain(files: Designs, from: Text, to: Text, limit: Int) -> Bool {
  any chain: List<Text> { chain.size <= limit and leads_to(files, [from], chain, to) }
}

proof fn child_has_chain(files: Designs, child: Text, parent: Text, to: Text, limit: Int) {
  require files.row(child) is some(file) and file.attribution.names(parent)
  require has_short_chain(files, parent, to, limit), limit < 1 << 32
  claim has_short_chain(files, child, to, limit + 1)

  prove every chain: List<Text> {
    if chain.size <= limit and leads_to(files, [parent], chain, to) {
      has_short_chain(files, child, to, limit + 1)
    }
  } by {
    prove leads_to(files, [child], [child] + chain, to)
  }
}
