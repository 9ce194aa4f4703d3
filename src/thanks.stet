// The people whom a bundle thanks.
import ./design { AuthorName }

pub type Thanks = List<AuthorName> where it.size <= 64, "must have at most 64 names"
