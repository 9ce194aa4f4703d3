// The people whom a bundle thanks. A plan is made without them, so they can't change who is
// credited, what's included or whether it's withheld.
import ./credits { author_key, Credits }
import ./notice { Section }
import ./one_line { AuthorName }

pub type Thanks = List<AuthorName> where it.size <= 64, "must have at most 64 names"

// A thanked name is a line of the notice, so it mustn't pass for a heading, or for a credit or a
// work, which have numbers in square brackets. Older bundles may thank such names.
pub fn may_be_thanked(name: Str) -> Bool {
  key = author_key(name)
  not (name.has('[')
    or name.has(']')
    or Section.all.any(section => author_key(section.heading) == key))
}

// A message can't be built from parts, so this one repeats the headings.
pub type ThankedName = AuthorName
  where may_be_thanked(it), "can't have [ or ], or be CREDITS, THANKS, WORKS or SHARING CONDITIONS"

pub type NewThanks = List<ThankedName> where it.size <= 64, "must have at most 64 names"

pub spec fn mentions(names: [Text], key: Text) -> Bool {
  any name in names { author_key(name) == key }
}

// The names that belong under THANKS, each as it's first spelled. Anyone in the credits is left
// out, since they're named there, and an author who is owed credit has to appear exactly once.
pub spec fn thanked(thanks: [Text], credits: Credits) -> [Text] {
  claim every name in thanks {
    credits.has(author_key(name)) or mentions(result, author_key(name))
  }

  claim every name in result { thanks.has(name) and not credits.has(author_key(name)) }

  last = thanks.last() else return []
  earlier = thanks[..thanks.size - 1]
  is_named = credits.has(author_key(last)) or mentions(earlier, author_key(last))
  thanked(earlier, credits) + if is_named { [] } else { [last] }
}

pub fn names_to_list(thanks: Thanks, credits: Credits) -> List<Text> {
  claim result == thanked(thanks, credits)

  var names = List<Text>(), seen = Set<Text>()
  for done, name in thanks {
    invariant names == thanked(thanks[..done], credits)
    invariant every key: Text {
      seen.has(key) == (not credits.has(key) and mentions(thanks[..done], key))
    }

    key = author_key(name)
    if not credits.has(key) and seen.add(key) { names.push(name) }
  }

  names
}
