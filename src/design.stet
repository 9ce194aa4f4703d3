// A design file, and what its uploader says about where it came from.
import json { Json }
import server/store
import ./contents { Content }
import ./one_line { AuthorName, FileName }
import ./terms { LicenseId }

pub type FileId = Text where it.size <= 64

pub type Authors = List<AuthorName> where 1 <= it.size <= 64, "must have 1 to 64 names"
pub type Sources = List<FileId> where it.size <= 64, "must have at most 64 ids"

// Nobody should drop a credit just by leaving it out. So `sources` has no default, and a correction
// has to mention `original` if the file has one.
pub data Attribution {
  authors: Authors,
  license: LicenseId,
  sources: Sources,
  editable: Bool,            // This is false for an export, such as a mesh or a PDF.
  original: FileId? = none,  // The file that an export was made from, which may be another export.
} where not editable or original is none, "an editable file is its own original"

pub Attribution is Json { writes_null = true }

pub spec fn Attribution.names(self, id: Str) -> Bool {
  (any source in @sources { source == id }) or (@original is some(original) and original == id)
}

// The files that this one directly descends from. An export descends from its original.
pub fn Attribution.parents(self) -> List<FileId> {
  claim every id: Text {
    @names(id) == any parent in result { parent == id }
  }

  var parents: List<FileId> = @sources
  if @original is some(id) { parents.push(id) }
  parents
}

// A file may have no `content`, since a work can be credited before anyone has a copy of it.
pub data Design {
  name: FileName,
  uploader: Text,
  attribution: Attribution,
  revision: Int = 1,  // This goes up with each correction.
  content: Content? = none,
}

// The index by uploader also adds up the size of each member's contents.
pub data DesignIndexes { uploader: store.Index<Text>, parent: store.Index<Text> }

pub DesignIndexes is store.Indexes<Text, Design> {
  fn add_keys(edit self, _id: Text, design: Design) {
    claim every key: Text {
      @uploader.has(key) == ((old @uploader).has(key) or key == design.uploader)
    }

    claim every key: Text {
      @parent.has(key) == ((old @parent).has(key) or design.attribution.names(key))
    }

    @uploader.add_amount(design.uploader, design.content?.size else 0)
    for id in design.attribution.parents() { @parent.add(id) }
  }
}

pub type Designs = store.Table<Text, Design, store.InMemory, DesignIndexes>
