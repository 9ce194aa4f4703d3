// Works out who is owed credit.
import unicode
import ./lineage { Lineage, Work }
import ./terms { Licenses }

// Two names are the same author's if they have the same key. It ignores case, invisible characters,
// the kind and amount of space around each word, and whether an accented letter was typed as one
// character or two. It keeps the breaks between words, since "Li Nan" isn't "Lin An".
pub fn author_key(name: Str) -> Text {
  var visible = ""
  for char in name.chars {
    if not unicode.is_default_ignorable(char) { visible.push_char(char) }
  }

  unicode.name_key(unicode.words(visible).join(" "))
}

// `works` are the positions of the works that the author is credited for.
pub data Credit { name: Text, works: List<Size> }

// By `author_key`, so that nobody can be there twice.
pub type Credits = Map<Text, Credit>

pub spec fn asks_for_credit(work: Work, licenses: Licenses) -> Bool {
  licenses.get(work.license()) is some(terms) and terms.requires_credit
}

// Whether everyone who is owed credit is there, under their own key.
pub spec fn is_complete(credits: Credits, lineage: Lineage, licenses: Licenses) -> Bool {
  (every key, credit in credits { author_key(credit.name) == key })
    and every work in lineage.works {
      if asks_for_credit(work, licenses) {
        every name in work.file.attribution.authors { credits.has(author_key(name)) }
      }
    }
}

// The authors of older works come first, and each name is spelled as in the first of its works.
pub fn credits_for(lineage: Lineage, licenses: Licenses) -> Credits {
  claim is_complete(result, lineage, licenses)

  var credits = Credits()
  for at, work in lineage.works {
    if not licenses[work.license()].requires_credit { continue }
    for name in work.file.attribution.authors {
      edit credit = credits.get_or_insert(author_key(name), Credit { name, works: [] })
      if credit.works.last() != at { credit.works.push(at) }
    }
  }

  credits
}
