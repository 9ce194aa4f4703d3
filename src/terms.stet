// The collective's table of terms, which has a row for each license.
import json { Json }
import ./one_line { Sentence, Title }

pub type LicenseId = Text
  where is_license_id(it), "must be a letter or digit, and up to 63 more or any of . + -"

pub fn is_license_id(text: Str) -> Bool {
  first = text.get(0) else return false
  text.size <= 64
    and (first.is_letter() or first.is_digit())
    and text.bytes.all(byte => byte.is_letter() or byte.is_digit() or byte is '.' | '+' | '-')
}

pub const max_licenses = 100

pub type LicenseIds = List<LicenseId> where it.size <= max_licenses
pub type Conditions = List<Sentence> where it.size <= 16

// A file's terms bind the file itself and everything that descends from it.
pub data Terms {
  title: Title,
  requires_credit: Bool,
  requires_source: Bool,
  remix_under: LicenseIds? = none,  // The other licenses that a remix may have. None allows any.
  never_with: LicenseIds = [],      // The licenses that can't be in the same bundle's ancestry.
  conditions: Conditions = [],      // These are passed on to the reader, and aren't interpreted.
}

pub Terms is Json { writes_null = true }

// The whole table, by each license's id.
pub type Licenses = Map<Text, Terms>

// The licenses that these terms mention.
pub fn Terms.references(self) -> List<LicenseId> {
  var ids: List<LicenseId> = @never_with
  if @remix_under is some(allowed) { ids.extend(allowed) }
  ids
}
