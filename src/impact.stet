// Follows a file forward, to the bundles that a correction to it affects.
import ./design { Designs }
import ./state { Bundles }

// The ids of the bundles that hold this file or anything that descends from it, oldest first.
pub fn bundles_drawing_on(files: Designs, bundles: Bundles, id: Str) -> List<Text> {
  var found = Set<Text>()
  for file in with_descendants(files, id) {
    found.extend(bundles.all_with_key(it => it.file, file).keys())
  }

  found.keys().sorted()
}

fn with_descendants(files: Designs, id: Str) -> Set<Text> {
  var found = Set<Text>(), waiting: List<Text> = [id]
  _ = found.add(id)
  while waiting.pop() is some(parent) {
    for child in files.all_with_key(it => it.parent, parent).keys() {
      if found.add(child) { waiting.push(child) }
    }
  }

  found
}
