// The people whom a bundle thanks. A plan is made without them, so they can't change who is
// credited, what's included or whether it's withheld.
import ./credits { author_key, Credits }
import ./design { AuthorName }

pub type Thanks = List<AuthorName> where it.size <= 64, "must have at most 64 names"

// The names that a notice lists under THANKS, each as it's first spelled. Anyone in the credits is
// left out, since they're named there, and an author who is owed credit has to appear exactly once.
pub fn names_to_list(thanks: Thanks, credits: Credits) -> List<Text> {
  var names = List<Text>(), seen = Set<Text>()
  for name in thanks {
    key = author_key(name)
    if not credits.has(key) and seen.add(key) { names.push(name) }
  }

  names
}
