// Finds the terms in a lineage that can't all be honored.
import ./lineage { Lineage, Work }
import ./terms { Licenses }

// Each number is a position in the lineage.
pub type Conflict =
  | remix_not_allowed(remix: Size, ancestor: Size)
  | licenses_clash(first: Size, second: Size)

// Whether the ancestor's license has a list of what a remix may be under, and this one isn't on it.
pub spec fn forbids_remix(licenses: Licenses, ancestor: Work, remix: Work) -> Bool {
  remix.license() != ancestor.license()
    and licenses.get(ancestor.license())?.remix_under is some(allowed)
    and every id in allowed { id != remix.license() }
}

// Whether one work's license says that it can never be with the other's.
pub spec fn excludes(licenses: Licenses, work: Work, other: Work) -> Bool {
  work.license() != other.license()
    and licenses.get(work.license()) is some(terms)
    and any id in terms.never_with { id == other.license() }
}

pub spec fn is_real(conflict: Conflict, lineage: Lineage, licenses: Licenses) -> Bool {
  works = lineage.works
  match conflict {
    :remix_not_allowed(remix, ancestor) =>
      lineage.descends(remix, ancestor) and forbids_remix(licenses, works[ancestor], works[remix])
    :licenses_clash(first, second) => first < second < works.size
      and (excludes(licenses, works[first], works[second])
        or excludes(licenses, works[second], works[first]))
  }
}

pub spec fn every_remix_is_allowed(lineage: Lineage, licenses: Licenses) -> Bool {
  every remix, work in lineage.works {
    every ancestor, older in lineage.works {
      if lineage.descends(remix, ancestor) { not forbids_remix(licenses, older, work) }
    }
  }
}

pub spec fn nothing_is_excluded(lineage: Lineage, licenses: Licenses) -> Bool {
  every work in lineage.works {
    every other in lineage.works { not excludes(licenses, work, other) }
  }
}

// Reports each remix once for each license that it breaks, however distant the ancestor is.
pub fn forbidden_remixes(lineage: Lineage, licenses: Licenses) -> List<Conflict> {
  claim if result.is_empty() { every_remix_is_allowed(lineage, licenses) }
  claim every conflict in result { is_real(conflict, lineage, licenses) }

  var found = List<Conflict>()
  for license, _ in licenses {
    invariant if found.is_empty() {
      every remix, work in lineage.works {
        every ancestor, older in lineage.works {
          if lineage.descends(remix, ancestor) and not _rest.has(older.license()) {
            not forbids_remix(licenses, older, work)
          }
        }
      }
    }

    found.append(forbidden_by(license, lineage, licenses))
  }

  found
}

fn forbidden_by(license: Str, lineage: Lineage, licenses: Licenses) -> List<Conflict> {
  claim if result.is_empty() {
    every remix, work in lineage.works {
      every ancestor, older in lineage.works {
        if lineage.descends(remix, ancestor) and older.license() == license {
          not forbids_remix(licenses, older, work)
        }
      }
    }
  }

  claim every conflict in result { is_real(conflict, lineage, licenses) }

  allowed = licenses[license].remix_under else return []
  bound_by = lineage.inherit(lineage.works.map(work => work.license() == license))
  var found = List<Conflict>()
  for remix, work in lineage.works {
    ancestor = bound_by[remix] else continue
    if work.license() != license and not allowed.any(id => id == work.license()) {
      found.push(:remix_not_allowed(remix, ancestor))
    }
  }

  found
}

// Reports each pair of licenses once, by the first work under each.
pub fn clashes(lineage: Lineage, licenses: Licenses) -> List<Conflict> {
  claim if result.is_empty() { nothing_is_excluded(lineage, licenses) }
  claim every conflict in result { is_real(conflict, lineage, licenses) }

  firsts = lineage.first_under_each_license()
  var found = List<Conflict>()
  for done, first in firsts {
    invariant every conflict in found { is_real(conflict, lineage, licenses) }
    invariant if found.is_empty() {
      every a in firsts[..done] {
        every b in firsts {
          a >= b
            or not (excludes(licenses, lineage.works[a], lineage.works[b])
              or excludes(licenses, lineage.works[b], lineage.works[a]))
        }
      }
    }

    for second in firsts {
      if first < second and clash(licenses, lineage.works[first], lineage.works[second]) {
        found.push(:licenses_clash(first, second))
      }
    }
  }

  found
}

fn clash(licenses: Licenses, work: Work, other: Work) -> Bool {
  claim result == (excludes(licenses, work, other) or excludes(licenses, other, work))

  work.license() != other.license()
    and (lists(licenses, work, other) or lists(licenses, other, work))
}

fn lists(licenses: Licenses, work: Work, other: Work) -> Bool {
  licenses[work.license()].never_with.any(id => id == other.license())
}
