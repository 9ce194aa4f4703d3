import ./catalog { editable, licenses, stored }
import ./manifest { manifest_of }
import ./plan { plan_for }

test "a recording is read back whole, whether or not it ends at the edge of a chunk" {
  size = each(0, 1, chunk_bytes - 1, chunk_bytes, chunk_bytes + 1, 2 * chunk_bytes)

  // The pattern's length divides no chunk, so this would notice two that were swapped.
  notice = "0123456".repeat(size / 7 + 1)[..size]
  var listed = manifest_of(plan_for(stored([("box", editable())]), licenses, ["box"]))
  listed.terms[0].conditions.push(notice)

  var recordings = Recordings()
  recordings.add("kit", notice, listed)
  expect recordings.notice("kit") == notice and recordings.manifest("kit") == listed
  expect recordings.has("kit", size) and not recordings.has("kit", size + 1)
}
