// The collective's table of terms, which has a row for each license.
import json { Json }
import unicode

// Text that's printed in a notice has to be visible, and a line break in it could pass for a line
// of the notice's own.
pub fn is_one_line(text: Str) -> Bool {
  text.chars.any(char => not char.is_space() and not unicode.is_default_ignorable(char))
    and not text.chars.any(char => char.is_unsafe_to_print())
}

pub type Title = Text
  where it.size <= 200 and is_one_line(it),
    "must be one line of up to 200 bytes, and control characters and invisible direction marks aren't allowed"

pub type Sentence = Text
  where it.size <= 1_000 and is_one_line(it),
    "must be one line of up to 1000 bytes, and control characters and invisible direction marks aren't allowed"

pub type LicenseId = Text
  where is_license_id(it), "must be a letter or digit, and up to 63 more or any of . + -"

pub fn is_license_id(text: Str) -> Bool {
  first = text.get(0) else return false
  text.size <= 64
    and (first.is_letter() or first.is_digit())
    and text.bytes.all(byte => byte.is_letter() or byte.is_digit() or byte is '.' | '+' | '-')
}

pub const max_licenses = 100

pub type LicenseIds = List<LicenseId> where it.size <= max_licenses
pub type Conditions = List<Sentence> where it.size <= 16

// A file's terms bind the file itself and everything that descends from it.
pub data Terms {
  title: Title,
  requires_credit: Bool,
  requires_source: Bool,
  remix_under: LicenseIds? = none,  // The other licenses that a remix may have. None allows any.
  never_with: LicenseIds = [],      // The licenses that can't be in the same bundle's ancestry.
  conditions: Conditions = [],      // These are passed on to the reader, and aren't interpreted.
}

pub Terms is Json { writes_null = true }

// The whole table, by each license's id.
pub type Licenses = Map<Text, Terms>

// The licenses that these terms mention.
pub fn Terms.references(self) -> List<LicenseId> {
  var ids: List<LicenseId> = @never_with
  if @remix_under is some(allowed) { ids.extend(allowed) }
  ids
}
