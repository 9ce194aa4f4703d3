// The kinds of text that have to be one line. A `where`'s message can't be built from parts, so
// each limit spells out its own. one_line.tests checks that they all give the same reason.
import unicode

// Text that's printed in a notice has to be visible, and a line break in it could pass for a line
// of the notice's own.
pub fn is_one_line(text: Str) -> Bool {
  text.chars.any(char => not char.is_space() and not unicode.is_default_ignorable(char))
    and not text.chars.any(char => char.is_unsafe_to_print())
}

pub type ShortLine = Text
  where it.size <= 200 and is_one_line(it),
    "must be one line of up to 200 bytes, and control characters and invisible direction marks aren't allowed"

pub type Title = ShortLine
pub type AuthorName = ShortLine

pub type Sentence = Text
  where it.size <= 1_000 and is_one_line(it),
    "must be one line of up to 1000 bytes, and control characters and invisible direction marks aren't allowed"

// A name becomes the last part of a path in a download, so it mustn't lead to another folder.
pub type FileName = Text
  where is_file_name(it),
    "must be one line of up to 100 bytes, with no slash or backslash, and control characters and invisible direction marks aren't allowed"

fn is_file_name(text: Str) -> Bool {
  text.size <= 100
    and is_one_line(text)
    and not (text.has('/') or text.has('\\') or text == "." or text == "..")
}
