// Sends a bundle as a tar archive. This is the only way that a file's contents leave the server.
import server/http { BodyWriter }
import server/store
import ./contents { Content, Contents }
import ./manifest { Manifest }
import ./notice
import ./plan { Plan }
import ./state { database }
import ./tar
import ./thanks { Thanks }

data Entry { id: Text, path: Text, content: Content }

// All that a download needs, so that a slow client doesn't keep a whole plan in memory.
pub type Archive { notice: Text, entries: List<Entry> }

// Whether it has an entry for the stored file `id`, and with this size and hash.
pub spec fn Archive.has_entry(self, id: Str, content: Content?) -> Bool {
  any entry in @entries { entry.id == id and content == entry.content }
}

pub fn archive_for(plan: Plan, thanks: Thanks) -> Archive {
  proved require not plan.is_withheld()
  claim notice.lists_credits(result.notice, plan.credits)
  claim notice.lists_thanks(result.notice, plan.credits, thanks)
  claim notice.numbers_works(result.notice, plan.lineage.works)
  claim every entry in result.entries {
    plan.lineage.position(entry.id) is some(at) and entry.path == plan.path_of(at)
  }

  claim result.entries.size == plan.packing.included.size
  claim every at in plan.packing.included {
    result.has_entry(plan.lineage.works[at].id, plan.lineage.works[at].file.content)
  }

  entries = plan.packing.included.map(at => Entry {
    id: plan.lineage.works[at].id,
    path: plan.path_of(at),
    content: plan.lineage.works[at].file.content else panic("it would have been withheld"),
  })

  Archive { notice: notice.notice_for(plan, thanks), entries }
}

// The archive that a release was made with. Contents never change, so today's are the same.
pub fn as_released(take released_notice: Text, recorded: Manifest, today: Plan) -> Archive {
  proved require not today.is_withheld() and recorded.honors(today)
  claim result.notice == old released_notice and result.entries.size == recorded.files.size
  claim every i, file in recorded.files {
    result.entries[i].id == file.id and result.entries[i].path == file.path
  }

  claim every at in today.packing.included {
    result.has_entry(today.lineage.works[at].id, today.lineage.works[at].file.content)
  }

  entries = recorded.files.map(file => {
    at = today.lineage.position(file.id) else panic("the release would be outdated")
    content = today.lineage.works[at].file.content else panic("it would have been withheld")
    Entry { id: file.id, path: file.path, content }
  })

  Archive { notice: released_notice, entries }
}

pub fn Archive.send(self, name: Str, edit out: http.Stream) {
  out.send_with(http.download(name, []), to => @write(edit to))
}

fn Archive.write(self, edit to: BodyWriter) {
  claim if succeeds { has_added(@notice) }
  claim if succeeds {
    every entry in @entries { Entry.write(entry) returned _ }
  }

  to.set_length(@size())
  to.add(tar.header("NOTICE.txt", @notice.size))
  to.add(@notice)
  to.add(tar.padding(@notice.size))
  for entry in @entries { entry.write(edit to) }

  to.add(tar.ending)
}

fn Entry.write(self, edit to: BodyWriter) {
  claim if succeeds { has_added(tar.header(@path, @content.size)) }
  claim if succeeds {
    every number in 0..@content.chunk_count() { write_chunk(@id, number) returned _ }
  }

  to.add(tar.header(@path, @content.size))
  for number in 0..@content.chunk_count() { write_chunk(@id, number, edit to) }

  to.add(tar.padding(@content.size))
}

// Contents never change, so each chunk can be a read of its own, and none waits for the client.
fn write_chunk(id: Str, number: Int, edit to: BodyWriter) {
  claim if succeeds {
    any Contents.chunk(_, file, at) returned chunk {
      file == id and at == number and has_added(chunk)
    }
  }

  to.add(store.read_state(database.state(), state => state.contents.chunk(id, number)))
}

spec fn has_added(bytes: [u8]) -> Bool {
  any BodyWriter.add(_, added) returned _ { added == bytes }
}

fn Archive.size(self) -> Size {
  tar.entry_size(@notice.size)
    + @entries.sum(entry => tar.entry_size(entry.content.size))
    + tar.ending.size
}
