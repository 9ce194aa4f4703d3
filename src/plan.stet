// Everything that follows from a choice of files: who is credited, what's included, and whether it
// has to be withheld. promises.stet says what's proved of it.
import ./conflicts { Conflict }
import ./credits { Credits }
import ./design { Designs }
import ./lineage { draws_on, follows_every_chain, leads_to, Lineage }
import ./packing { Packing }
import ./terms { Licenses }

pub type Plan {
  pub readonly lineage: Lineage,
  pub readonly licenses: Licenses,
  pub readonly chosen: List<Size>,
  pub readonly credits: Credits,
  pub readonly packing: Packing,
  pub readonly conflicts: List<Conflict>,
}
  claim every at in 0..@lineage.works.size {
    any start in @chosen { @lineage.descends(start, at) }
  }
  claim credits.is_complete(@credits, @lineage, @licenses)
  claim credits.is_deserved(@credits, @lineage, @licenses)
  claim @packing.is_complete(@lineage, @licenses, @chosen)
  claim @packing.is_justified(@lineage, @licenses, @chosen)
  claim every conflict in @conflicts { conflicts.is_real(conflict, @lineage, @licenses) }
  claim if @conflicts.is_empty() {
    conflicts.every_remix_is_allowed(@lineage, @licenses)
      and conflicts.nothing_is_excluded(@lineage, @licenses)
  }

pub spec fn Plan.is_for(self, files: Designs, ids: [Text]) -> Bool {
  @lineage.mirrors(files)
    and every id in ids { @lineage.position(id) is some(at) and @chosen.has(at) }
    and every at in @chosen { at < @lineage.works.size and ids.has(@lineage.works[at].id) }
    and every work in @lineage.works { draws_on(files, ids, work.id) }
}

// The files in `ids` have to be stored.
pub fn plan_for(files: Designs, licenses: Licenses, ids: [Text]) -> Plan {
  claim result.is_for(files, ids) and identical(result.licenses, licenses)

  traced = lineage.trace(files, ids) catch _ { panic("the store's rules allow no loop") }
  chosen = ids.map(id => traced.position(id) else panic("it has just been traced"))
  prove every at, work in traced.works {
    every chain: List<Text> {
      if leads_to(files, ids, chain, work.id) {
        any start in chosen { traced.descends(start, at) }
      }
    }
  } by {
    follows_every_chain(traced, files, chain)
  }

  Plan {
    credits: credits.credits_for(traced, licenses),
    packing: packing.pack(traced, licenses, chosen),
    conflicts: conflicts.forbidden_remixes(traced, licenses) + conflicts.clashes(traced, licenses),
    lineage: traced,
    licenses,
    chosen,
  }
}

pub fn Plan.problem_count(self) -> Int {
  @conflicts.size + @packing.without_original.size + @packing.without_content.size
}

pub fn Plan.is_withheld(self) -> Bool { @problem_count() > 0 }

// Where an included file goes in a download. Each has a folder of its own, since remixes often keep
// their source's name.
pub fn Plan.path_of(self, at: Size) -> Text {
  work = @lineage.works[at]
  folder = if @chosen.has(at) { "files" } else { "sources" }
  "{folder}/{work.id}/{work.file.name}"
}
