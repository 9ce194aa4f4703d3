// Works out who is owed credit.
import unicode
import ./lineage { Lineage, Work }
import ./terms { Licenses }

// Two names are the same author's if they have the same key. It ignores case, invisible characters,
// the kind and amount of space around each word, the shape of an apostrophe or a hyphen, and
// whether an accented letter was typed as one character or two. It keeps the breaks between words,
// since "Li Nan" isn't "Lin An".
pub fn author_key(name: Str) -> Text {
  var plain = ""
  for char in name.chars {
    match char {
      '.' => plain.add(". ")  // It ends a word, so "J.Smith" is "J. Smith".
      '\u{2018}' | '\u{2019}' | '\u{2bc}' => plain.add("'")
      '\u{2010}' | '\u{2011}' | '\u{2013}' => plain.add("-")
      else => if not unicode.is_default_ignorable(char) { plain.push_char(char) }
    }
  }

  unicode.name_key(unicode.words(plain).join(" "))
}

// `works` are the positions of the works that the author is credited for, in order.
pub data Credit { name: Text, works: List<Size> }

// By `author_key`, so that nobody can be there twice.
pub type Credits = Map<Text, Credit>

pub spec fn asks_for_credit(work: Work, licenses: Licenses) -> Bool {
  licenses.get(work.license()) is some(terms) and terms.requires_credit
}

// Whether everyone who is owed credit is there, under their own key, for each work that owes it.
pub spec fn is_complete(credits: Credits, lineage: Lineage, licenses: Licenses) -> Bool {
  (every key, credit in credits { author_key(credit.name) == key })
    and covers(credits, lineage, licenses, lineage.works.size)
}

// The same, for the first `count` works.
spec fn covers(credits: Credits, lineage: Lineage, licenses: Licenses, count: Int) -> Bool {
  every at, work in lineage.works {
    if at < count and asks_for_credit(work, licenses) {
      every name in work.file.attribution.authors { is_credited(credits, name, at) }
    }
  }
}

spec fn is_credited(credits: Credits, name: Str, at: Size) -> Bool {
  credits.get(author_key(name)) is some(credit) and credit.works.has(at)
}

// Whether this work names the author who has this key, and its license asks for credit.
pub spec fn owes(work: Work, key: Text, licenses: Licenses) -> Bool {
  asks_for_credit(work, licenses)
    and any name in work.file.attribution.authors { author_key(name) == key }
}

// Whether each credit lists only works that owe it, each once, and is spelled as in the first.
pub spec fn is_deserved(credits: Credits, lineage: Lineage, licenses: Licenses) -> Bool {
  works = lineage.works
  every key, credit in credits {
    (every at in credit.works { at < works.size and owes(works[at], key, licenses) })
      and credit.works.size > 0
      and credit.works.strictly_sorted((a, b) => a < b)
      and any name in works[credit.works[0]].file.attribution.authors { name == credit.name }
  }
}

// The authors of older works come first, and each name is spelled as in the first of its works.
pub fn credits_for(lineage: Lineage, licenses: Licenses) -> Credits {
  claim is_complete(result, lineage, licenses)
  claim is_deserved(result, lineage, licenses)

  var credits = Credits()
  for at, work in lineage.works {
    invariant every key, credit in credits { author_key(credit.name) == key }
    invariant is_deserved(credits, lineage, licenses) and covers(credits, lineage, licenses, at)
    invariant every _, credit in credits { credit.works.all(earlier => earlier < at) }

    if not licenses[work.license()].requires_credit { continue }
    authors = work.file.attribution.authors
    for done, name in authors {
      invariant every key, credit in credits { author_key(credit.name) == key }
      invariant is_deserved(credits, lineage, licenses) and covers(credits, lineage, licenses, at)
      invariant every _, credit in credits { credit.works.all(earlier => earlier <= at) }
      invariant every earlier in authors[..done] { is_credited(credits, earlier, at) }

      edit credit = credits.get_or_insert(author_key(name), Credit { name, works: [] })
      if credit.works.last() != at { credit.works.push(at) }
    }
  }

  credits
}
