// Follows files back to everything that they descend from.
import ./design { Design, Designs }

// A file in a lineage. `parents` are positions in the same lineage.
pub data Work { id: Text, file: Design, parents: List<Size> }

pub fn Work.license(self) -> Str { @file.attribution.license }

// Some files and all of their ancestors. Each comes after its parents, so one pass from the front
// can work out whatever a file inherits.
pub type Lineage { pub readonly works: List<Work> = [], positions: Map<Text, Size> = Map() }
  claim every at, work in @works { @positions.get(work.id) == at }
  claim every id, at in @positions { at < @works.size and @works[at].id == id }
  claim every at, work in @works {
    every parent in work.parents { parent < at }
  }
  // A work is linked to every parent that its file names.
  claim every work in @works {
    every id: Text {
      if work.file.attribution.names(id) {
        @positions.get(id) is some(parent) and work.parents.has(parent)
      }
    }
  }
  // It's linked to nothing else.
  claim every work in @works {
    every parent in work.parents { work.file.attribution.names(@works[parent].id) }
  }

pub fn Lineage.position(self, id: Str) -> Size? { @positions.get(id) }

pub spec fn Lineage.mirrors(self, files: Designs) -> Bool {
  every work in @works {
    files.row(work.id) is some(file) and identical(file, work.file)
  }
}

// A file that is its own ancestor. Each id is a parent of the one before, and the last is the
// first.
pub data Loop { ids: List<Text> }

// The files in `ids` have to be stored. It doesn't recurse, since an ancestry may be of any depth.
pub fn trace(files: Designs, ids: [Text]) -> Lineage {
  claim if succeeds { result.mirrors(files) }
  claim if succeeds {
    every id in ids { result.position(id) is not none }
  }

  // It has no strangers.
  claim if succeeds {
    every work in result.works { draws_on(files, ids, work.id) }
  }

  claim if fails found { is_loop(files, found.ids) }

  var lineage = Lineage {}
  for id in ids { lineage.add_with_ancestors(files, id) }

  lineage
}

// Finds a loop that the stored file `id` is on, or descends from.
pub fn find_loop(files: Designs, id: Str) -> Loop? {
  claim if result is none {
    every chain: List<Text> { not (is_loop(files, chain) and chain[0] == id) }
  }

  claim if result is some(found) { is_loop(files, found.ids) }

  traced = trace(files, [id]) catch found { return found }
  prove every chain: List<Text> {
    if chain.size > 1 and is_chain(files, chain) and chain[0] == id { chain[chain.size - 1] != id }
  } by {
    follows_every_chain(traced, files, chain)
  }

  none
}

fn Lineage.add_with_ancestors(edit self, files: Designs, start: Str) {
  proved require @mirrors(files)
  claim @mirrors(files)
  claim if succeeds { @positions.has(start) }
  claim every id: Text {
    if (old self).positions.has(id) { @positions.has(id) }
  }

  claim every work in @works {
    (old self).positions.has(work.id) or draws_on(files, [start], work.id)
  }

  claim if fails found { is_loop(files, found.ids) }

  // Each file on the path is waiting for the next one to be added.
  var path: List<Text> = [start], entered = Set<Text>()
  while not @positions.has(start) {
    invariant is_chain(files, path) and (path.is_empty() or path[0] == start)

    id = copy path[path.size - 1]
    file = files.get(id) else panic("a file is never removed")
    _ = entered.add(id)
    parent_ids = file.attribution.parents()
    if parent_ids.first_where(parent => not @positions.has(parent)) is some(next) {
      if entered.has(next) {
        fail Loop { ids: path[path.find(next) else panic("it's waiting")..] + [next] }
      }

      path.push(next)
    } else {
      @add(id, file)
      _ = path.pop()
    }
  }
}

fn Lineage.add(edit self, id: Str, take file: Design) {
  require not @positions.has(id)
  claim @works.size == old @works.size + 1 and identical(@works[..old @works.size], old @works)
  claim @works[old @works.size].id == id and identical(@works[old @works.size].file, old file)
  claim every other: Text {
    if (old self).positions.has(other) { @positions.has(other) }
  }

  parents = file.attribution.parents().map(parent => @positions[parent])
  @positions[id] = @works.size
  @works.push(Work { id, file, parents })
}

// For each work, finds a marked one that it is or descends from.
pub fn Lineage.inherit(self, is_marked: [Bool]) -> List<Size?> {
  require is_marked.size == @works.size
  claim result.size == @works.size
  claim every at, found in result {
    match found {
      some(ancestor) => @descends(at, ancestor) and is_marked[ancestor]
      none => every ancestor in 0..@works.size {
        not (is_marked[ancestor] and @descends(at, ancestor))
      }
    }
  }

  var found = List<Size?>()
  for at, work in @works {
    if is_marked[at] {
      found.push(at)
    } else if work.parents.first_where(parent => found[parent] is not none) is some(parent) {
      found.push(found[parent])
    } else {
      found.push(none)
    }
  }

  found
}

// The position of the first work under each of the licenses that the works have.
pub fn Lineage.first_under_each_license(self) -> List<Size> {
  claim every at in result { at < @works.size }
  claim every work in @works {
    any at in result { @works[at].license() == work.license() }
  }

  var firsts = List<Size>()
  for at, work in @works {
    if not firsts.any(first => @works[first].license() == work.license()) { firsts.push(at) }
  }

  firsts
}

// Whether `path` starts at one of `starts`, and goes from each work to a parent until it's at
// `end`.
pub spec fn Lineage.is_path(self, starts: [Size], path: [Size], end: Size) -> Bool {
  path.size > 0
    and starts.has(path[0])
    and path[path.size - 1] == end
    and (every at in path { at < @works.size })
    and every i in 1..path.size { @works[path[i - 1]].parents.has(path[i]) }
}

// The shortest way from a bundle's chosen files to each of their ancestors.
pub type Chains {
  children: List<Size?>,
  pub readonly lineage: ProofOnly<Lineage>,
  pub readonly chosen: ProofOnly<List<Size>>,
}
  claim are_real_links(@children, @lineage, @chosen)
  // The search stopped at no work that has a parent left to reach.
  claim every at, work in @lineage.works {
    if is_reached(@children, @chosen, at) {
      every parent in work.parents { is_reached(@children, @chosen, parent) }
    }
  }

spec fn is_reached(children: [Size?], chosen: [Size], at: Int) -> Bool {
  0 <= at < children.size and (chosen.has(at) or children[at] is not none)
}

// Whether each work's child really is one, and has been reached itself.
spec fn are_real_links(children: [Size?], lineage: Lineage, chosen: [Size]) -> Bool {
  children.size == lineage.works.size and every at, link in children {
    if link is some(child) {
      is_reached(children, chosen, child) and lineage.works[child].parents.has(at)
    }
  }
}

pub fn Lineage.chains_from(self, chosen: [Size]) -> Chains {
  claim identical(result.lineage, self) and result.chosen == chosen

  var children = List<Size?>.filled(@works.size, none)
  var reached = Set.of(chosen)
  var waiting = Deque<Size>()
  for done, at in chosen {
    invariant waiting.items() == chosen[..done]

    waiting.push_back(at)
  }

  while waiting.pop_front() is some(child) {
    invariant are_real_links(children, self, chosen)
    invariant every at in 0..@works.size { reached.has(at) == is_reached(children, chosen, at) }
    invariant every at in waiting { reached.has(at) }
    invariant every at, work in @works {
      not reached.has(at)
        or waiting.items().has(at)
        or every parent in work.parents { reached.has(parent) }
    }

    spec (was_reached, was_waiting) = (reached, waiting.items())
    for done, parent in @works[child].parents {
      invariant are_real_links(children, self, chosen)
      invariant every at in 0..@works.size { reached.has(at) == is_reached(children, chosen, at) }
      invariant every at in waiting { reached.has(at) }
      invariant every at in was_reached { reached.has(at) }
      invariant every at in was_waiting { waiting.items().has(at) }
      invariant every at in reached { was_reached.has(at) or waiting.items().has(at) }
      invariant every at in @works[child].parents[..done] { reached.has(at) }

      if reached.add(parent) {
        children[parent] = child
        waiting.push_back(parent)
      }
    }
  }

  Chains { children, lineage: proof_only(self), chosen: proof_only(chosen) }
}

// Starts at a chosen file, and goes from each file to one of its parents until it's at `ancestor`.
pub fn Chains.to(self, ancestor: Size) -> List<Size> {
  proved require any start in @chosen { @lineage.descends(start, ancestor) }
  claim @lineage.is_path(@chosen, result, ancestor)

  prove every start in @chosen {
    if @lineage.descends(start, ancestor) { is_reached(@children, @chosen, ancestor) }
  } by {
    reaches_every_ancestor(self, start, ancestor)
  }

  var chain: List<Size> = [ancestor], at = ancestor
  while @children[at] is some(child) {
    invariant is_reached(@children, @chosen, at)
      and @lineage.is_path([at], chain.reversed(), ancestor)

    chain.push(child)
    at = child
  }

  chain.reverse()
  chain
}

proof fn reaches_every_ancestor(chains: Chains, remix: Int, ancestor: Int) {
  require is_reached(chains.children, chains.chosen, remix),
    chains.lineage.descends(remix, ancestor)
  claim is_reached(chains.children, chains.chosen, ancestor)
  decreases remix

  spec lineage = chains.lineage
  if lineage.works[remix].parents.first_where(at => lineage.descends(at, ancestor))
      is some(parent) {
    reaches_every_ancestor(chains, parent, ancestor)
  }
}

// ## What a lineage says about the stored files

// Whether each id is a source or the original of the one before it.
pub spec fn is_chain(files: Designs, chain: [Text]) -> Bool {
  every i in 1..chain.size {
    files.row(chain[i - 1]) is some(file) and file.attribution.names(chain[i])
  }
}

pub spec fn is_loop(files: Designs, chain: [Text]) -> Bool {
  chain.size > 1 and is_chain(files, chain) and chain[0] == chain[chain.size - 1]
}

// Whether `chain` leads from one of the chosen files, by sources and originals, to `id`.
pub spec fn leads_to(files: Designs, chosen: [Text], chain: [Text], id: Str) -> Bool {
  chain.size > 0 and chosen.has(chain[0]) and is_chain(files, chain) and chain[chain.size - 1] == id
}

// Whether `id` is one of the chosen files, or an ancestor of one.
pub spec fn draws_on(files: Designs, chosen: [Text], id: Str) -> Bool {
  any chain: List<Text> { leads_to(files, chosen, chain, id) }
}

// Whether the work at `remix` is the one at `ancestor`, or descends from it.
pub spec fn Lineage.descends(self, remix: Int, ancestor: Int) -> Bool {
  claim if result { 0 <= ancestor <= remix < @works.size }
  decreases remix

  if not 0 <= remix < @works.size { return false }
  remix == ancestor or any parent in @works[remix].parents { @descends(parent, ancestor) }
}

// A lineage misses no ancestor, however distant, and none of its files is its own ancestor.
pub proof fn follows_every_chain(lineage: Lineage, files: Designs, chain: [Text]) {
  require lineage.mirrors(files), is_chain(files, chain)
  require chain.size > 0 and lineage.position(chain[0]) is not none
  claim lineage.position(chain[0]) is some(first)
    and lineage.position(chain[chain.size - 1]) is some(last)
    and lineage.descends(first, last)
    and (chain.size == 1 or last < first)
  decreases chain.size

  if chain.size > 1 { follows_every_chain(lineage, files, chain[1..]) }
}

// The other way around: whatever a lineage calls an ancestor is one in the stored files.
pub proof fn invents_no_ancestor(lineage: Lineage, files: Designs, remix: Int, ancestor: Int) {
  require lineage.mirrors(files), lineage.descends(remix, ancestor)
  claim draws_on(files, [lineage.works[remix].id], lineage.works[ancestor].id)

  is_real_chain(lineage, files, remix, ancestor)
}

spec fn Lineage.chain_between(self, remix: Int, ancestor: Int) -> List<Text> {
  decreases remix

  work = @works.get(remix) else return []
  parent = work.parents.first_where(parent => @descends(parent, ancestor)) else return [work.id]
  [work.id] + @chain_between(parent, ancestor)
}

proof fn is_real_chain(lineage: Lineage, files: Designs, remix: Int, ancestor: Int) {
  require lineage.mirrors(files), lineage.descends(remix, ancestor)

  spec chain = lineage.chain_between(remix, ancestor)
  claim chain.size <= remix + 1
  claim leads_to(files, [lineage.works[remix].id], chain, lineage.works[ancestor].id)

  decreases remix

  if lineage.works[remix].parents.first_where(parent => lineage.descends(parent, ancestor))
      is some(parent) {
    is_real_chain(lineage, files, parent, ancestor)
  }
}
