// Works out which files a bundle has to hold, and which of those are missing.
import ./lineage { Lineage, Work }
import ./terms { Licenses }

// Each number is a position in the lineage.
pub data Packing {
  included: Set<Size>,           // The chosen files, and then the originals that they require.
  without_original: List<Size>,  // Exports that have to come with an editable original, and can't.
  without_content: List<Size>,   // Included files whose contents nobody has supplied.
}

pub spec fn asks_for_source(work: Work, licenses: Licenses) -> Bool {
  licenses.get(work.license()) is some(terms) and terms.requires_source
}

// Whether a work's editable original is required, by its own license or by an ancestor's.
pub spec fn needs_original(lineage: Lineage, licenses: Licenses, at: Int) -> Bool {
  any ancestor, work in lineage.works {
    lineage.descends(at, ancestor) and asks_for_source(work, licenses)
  }
}

// The first editable work that's reached by following `original`, which may be the work itself.
pub spec fn original_of(lineage: Lineage, at: Int) -> Size? {
  claim if result is some(original) { original <= at < lineage.works.size }
  decreases at

  attribution = (try lineage.works.get(at)).file.attribution
  if attribution.editable { return at }
  original_of(lineage, try lineage.position(try attribution.original))
}

spec fn is_needed_original(lineage: Lineage, licenses: Licenses, original: Size) -> Bool {
  any at in 0..lineage.works.size {
    needs_original(lineage, licenses, at) and original_of(lineage, at) == original
  }
}

// Whether everything that's required is included, or else reported as missing.
pub spec fn Packing.is_complete(
  self,
  lineage: Lineage,
  licenses: Licenses,
  chosen: [Size],
) -> Bool {
  works = lineage.works
  has_chosen = every at in chosen { @included.has(at) }
  has_originals = every at in 0..works.size {
    if needs_original(lineage, licenses, at) {
      @without_original.has(at)
        or (original_of(lineage, at) is some(original) and @included.has(original))
    }
  }

  has_contents = every at in @included {
    at < works.size and (works[at].file.content is not none or @without_content.has(at))
  }

  has_chosen and has_originals and has_contents
}

// Whether only what's required is included, and whatever is reported as missing really is.
pub spec fn Packing.is_justified(
  self,
  lineage: Lineage,
  licenses: Licenses,
  chosen: [Size],
) -> Bool {
  works = lineage.works
  has_no_extras = every at in @included {
    chosen.has(at) or is_needed_original(lineage, licenses, at)
  }

  lacks_originals = every at in @without_original {
    needs_original(lineage, licenses, at) and original_of(lineage, at) is none
  }

  lacks_contents = every at in @without_content {
    @included.has(at) and at < works.size and works[at].file.content is none
  }

  has_no_extras and lacks_originals and lacks_contents
}

pub fn pack(lineage: Lineage, licenses: Licenses, chosen: [Size]) -> Packing {
  require every at in chosen { at < lineage.works.size }
  claim result.is_complete(lineage, licenses, chosen)
  claim result.is_justified(lineage, licenses, chosen)

  bound_by = lineage.inherit(lineage.works.map(work => licenses[work.license()].requires_source))
  originals = editable_originals(lineage)
  var included = Set.of(chosen), without_original = List<Size>()
  for at, ancestor in bound_by {
    invariant every other in included {
      chosen.has(other) or is_needed_original(lineage, licenses, other)
    }

    if ancestor is none { continue }
    match originals[at] {
      some(original) => _ = included.add(original)
      none => without_original.push(at)
    }
  }

  without_content = included.keys().filter(at => lineage.works[at].file.content is none)
  Packing { included, without_original, without_content }
}

// An editable file is its own original, and an export shares that of the file which it names. This
// takes one pass, however long a run of exports is.
fn editable_originals(lineage: Lineage) -> List<Size?> {
  claim result.size == lineage.works.size
  claim every at, original in result { original == original_of(lineage, at) }

  var originals = List<Size?>()
  for at, work in lineage.works {
    if work.file.attribution.editable {
      originals.push(at)
    } else if work.file.attribution.original is some(id) {
      originals.push(originals[lineage.position(id) else panic("an original is a parent")])
    } else {
      originals.push(none)
    }
  }

  originals
}
