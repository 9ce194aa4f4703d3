// Sends a bundle as a tar archive. This is the only way that a file's contents leave the server.
import server/attachments
import server/blobs
import server/http
import ./notice
import ./plan { Plan }
import ./state { database }
import ./tar

data Entry { path: Text, content: attachments.File }

// All that a download needs, so that a slow client doesn't keep a whole plan in memory.
pub type Archive { notice: Text, entries: List<Entry> }

pub fn archive_for(plan: Plan) -> Archive {
  proved require not plan.is_withheld()

  entries = plan.packing.included.map(at => Entry {
    path: plan.path_of(at),
    content: plan.lineage.works[at].file.content else panic("it would have been withheld"),
  })

  Archive { notice: notice.notice_for(plan), entries }
}

pub fn Archive.send(self, name: Str, edit out: http.Stream) {
  out.send_with(http.download(name, []), to => {
    to.set_length(@size())
    to.add(tar.header("NOTICE.txt", @notice.size))
    to.add(@notice)
    to.add(tar.padding(@notice.size))

    for Entry { path, content } in @entries {
      size = content.blob.size
      to.add(tar.header(path, size))
      blobs.read(database.upload_folder(), content.blob, 0, size, chunk => to.add(chunk))
      to.add(tar.padding(size))
    }

    to.add(tar.ending)
  })
}

fn Archive.size(self) -> Size {
  tar.entry_size(@notice.size)
    + @entries.sum(entry => tar.entry_size(entry.content.blob.size))
    + tar.ending.size
}
