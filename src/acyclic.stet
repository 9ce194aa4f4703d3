// Why looking for a loop through each corrected file is enough to keep every loop out of the store.
import ./design { Designs }
import ./lineage { is_chain, is_loop }

// Whether no file is its own ancestor. The first part is what makes it safe to add a file.
pub spec fn is_acyclic(files: Designs) -> Bool {
  (every id: Text { names_only(files, id, files) })
    and every chain: List<Text> { not is_loop(files, chain) }
}

// Whether the sources and the original of the file `id`, if there is one, are all in `stored`.
spec fn names_only(files: Designs, id: Text, stored: Designs) -> Bool {
  every parent: Text {
    if files.row(id) is some(file) and file.attribution.names(parent) {
      stored.row(parent) is not none
    }
  }
}

// Whether a change keeps the file `id`, and gives it only parents that were there before.
spec fn is_safe(before: Designs, after: Designs, id: Text) -> Bool {
  names_only(after, id, before)
    and if before.row(id) is some(was) {
      after.row(id) is some(now)
        and (now.attribution == was.attribution
          or every chain: List<Text> { not (is_loop(after, chain) and chain[0] == id) })
    }
}

pub proof fn stays_acyclic(before: Designs, after: Designs) {
  require is_acyclic(before), every id: Text { is_safe(before, after, id) }
  claim is_acyclic(after)

  prove every chain: List<Text> {
    if is_loop(after, chain) { is_loop(before, chain) }
  } by {
    // Each file on a loop is named by another, so none of them is new.
    prove every i in 0..chain.size - 1 { before.row(chain[i]) is not none } by {
      // That's the one before it, and the first is named by the last but one.
      prove after.row(chain[if i > 0 { i - 1 } else { chain.size - 2 }]) is some(child)
        and child.attribution.names(chain[i])
    }

    // A loop can be read from any of its files, so none of them is one that was corrected.
    prove every i in 0..chain.size - 1 {
      before.row(chain[i])?.attribution == after.row(chain[i])?.attribution
    } by {
      turns(after, chain, i)
    }
  }
}

proof fn turns(files: Designs, chain: List<Text>, start: Int) {
  require is_loop(files, chain), 0 <= start < chain.size - 1

  spec turned = chain[start..] + chain[1..start + 1]
  claim turned.size == chain.size and is_loop(files, turned) and turned[0] == chain[start]
}
