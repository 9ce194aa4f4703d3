// Sends a bundle as a tar archive. This is the only way that a file's contents leave the server.
import server/http
import server/store
import ./contents { Content }
import ./notice
import ./plan { Plan }
import ./state { database }
import ./tar

data Entry { id: Text, path: Text, content: Content }

// All that a download needs, so that a slow client doesn't keep a whole plan in memory.
pub type Archive { notice: Text, entries: List<Entry> }

pub fn archive_for(plan: Plan) -> Archive {
  proved require not plan.is_withheld()

  entries = plan.packing.included.map(at => Entry {
    id: plan.lineage.works[at].id,
    path: plan.path_of(at),
    content: plan.lineage.works[at].file.content else panic("it would have been withheld"),
  })

  Archive { notice: notice.notice_for(plan), entries }
}

pub fn Archive.send(self, name: Str, edit out: http.Stream) {
  out.send_with(http.download(name, []), to => {
    to.set_length(@size())
    to.add(tar.header("NOTICE.txt", @notice.size))
    to.add(@notice)
    to.add(tar.padding(@notice.size))

    // Contents never change, so each chunk can be a read of its own, and none waits for the client.
    for Entry { id, path, content } in @entries {
      to.add(tar.header(path, content.size))
      for number in 0..content.chunk_count() {
        to.add(store.read_state(database.state(), state => state.contents.chunk(id, number)))
      }

      to.add(tar.padding(content.size))
    }

    to.add(tar.ending)
  })
}

fn Archive.size(self) -> Size {
  tar.entry_size(@notice.size)
    + @entries.sum(entry => tar.entry_size(entry.content.size))
    + tar.ending.size
}
