// Works out which files a bundle has to hold, and which of those are missing.
import ./lineage { Lineage, Work }
import ./terms { Licenses }

// Each number is a position in the lineage.
pub data Packing {
  included: Set<Size>,           // The chosen files, and then the originals that they require.
  without_original: List<Size>,  // Exports that have to come with an editable original, and can't.
  without_content: List<Size>,   // Included files whose contents nobody has supplied.
}

pub spec fn asks_for_source(work: Work, licenses: Licenses) -> Bool {
  licenses.get(work.license()) is some(terms) and terms.requires_source
}

// Whether a work's editable original is required, by its own license or by an ancestor's.
pub spec fn needs_original(lineage: Lineage, licenses: Licenses, at: Int) -> Bool {
  any ancestor, work in lineage.works {
    lineage.descends(at, ancestor) and asks_for_source(work, licenses)
  }
}

pub spec fn is_original_of(original: Work, work: Work) -> Bool {
  original.file.attribution.editable
    and (original.id == work.id
      or (work.file.attribution.original is some(id) and id == original.id))
}

spec fn is_needed_original(lineage: Lineage, licenses: Licenses, original: Size) -> Bool {
  original < lineage.works.size and any at, work in lineage.works {
    needs_original(lineage, licenses, at) and is_original_of(lineage.works[original], work)
  }
}

// Whether everything that's required is included, or else reported as missing.
pub spec fn Packing.is_complete(
  self,
  lineage: Lineage,
  licenses: Licenses,
  chosen: [Size],
) -> Bool {
  works = lineage.works
  has_chosen = every at in chosen { @included.has(at) }
  has_originals = every at, work in works {
    if needs_original(lineage, licenses, at) {
      @without_original.has(at) or any original in @included {
        original < works.size and is_original_of(works[original], work)
      }
    }
  }

  has_contents = every at in @included {
    at < works.size and (works[at].file.content is not none or @without_content.has(at))
  }

  has_chosen and has_originals and has_contents
}

// Whether only what's required is included, and whatever is reported as missing really is.
pub spec fn Packing.is_justified(
  self,
  lineage: Lineage,
  licenses: Licenses,
  chosen: [Size],
) -> Bool {
  works = lineage.works
  has_no_extras = every at in @included {
    chosen.has(at) or is_needed_original(lineage, licenses, at)
  }

  lacks_originals = every at in @without_original {
    needs_original(lineage, licenses, at)
      and every other in works { not is_original_of(other, works[at]) }
  }

  lacks_contents = every at in @without_content {
    @included.has(at) and at < works.size and works[at].file.content is none
  }

  has_no_extras and lacks_originals and lacks_contents
}

pub fn pack(lineage: Lineage, licenses: Licenses, chosen: [Size]) -> Packing {
  require every at in chosen { at < lineage.works.size }
  claim result.is_complete(lineage, licenses, chosen)
  claim result.is_justified(lineage, licenses, chosen)

  bound_by = lineage.inherit(lineage.works.map(work => licenses[work.license()].requires_source))
  var included = Set.of(chosen), without_original = List<Size>()
  for at, ancestor in bound_by {
    invariant every other in included {
      chosen.has(other) or is_needed_original(lineage, licenses, other)
    }

    if ancestor is none { continue }
    match editable_original(lineage, at) {
      some(original) => _ = included.add(original)
      none => without_original.push(at)
    }
  }

  without_content = included.keys().filter(at => lineage.works[at].file.content is none)
  Packing { included, without_original, without_content }
}

// An editable file is its own original. Another export won't do as one.
fn editable_original(lineage: Lineage, at: Size) -> Size? {
  require at < lineage.works.size
  claim match result {
    some(original) =>
      original < lineage.works.size and is_original_of(lineage.works[original], lineage.works[at])
    none => every other in lineage.works { not is_original_of(other, lineage.works[at]) }
  }

  attribution = lineage.works[at].file.attribution
  if attribution.editable { return at }
  original = lineage.position(try attribution.original) else panic("an original is a parent")
  if lineage.works[original].file.attribution.editable { original } else { none }
}
