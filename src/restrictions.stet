// What a donor asks of a student.
import json { Json }
import sql { Row }
import unicode

// A major or a county. It's stored as its key, so that " St.  Mary’s" and "st. mary's" are the same
// county.
pub type Label = Text where 1 <= label_key(it).char_count() <= 100, "must have 1 to 100 characters"

pub fn stored_label(label: Label) -> Label { label_key(label) }

// Case comes first, since folding it can bring out an apostrophe, as in ŉ. The database's
// `tidy_label` has to agree with the steps after that.
fn label_key(typed: Str) -> Text {
  var key = unicode.words(unicode.name_key(typed)).join(" ")
  for apostrophe in ["\u{2018}", "\u{2019}", "\u{2bb}", "\u{2bc}"] {
    key = key.replace(apostrophe, "'")
  }

  key
}

pub type Labels = List<Label> where it.size <= 200
pub type Gpa = Decimal(2) where 0 <= it <= 5

// A student has to meet all three. An empty list admits everyone, and any other admits those who
// have one of its items. The labels are as they're stored, and are plain Text, since checking each
// as a Label would take most of the time of reading a fund.
pub data Restrictions { majors: List<Text> = [], counties: List<Text> = [], min_gpa: Gpa? = none }
pub Restrictions is Json
pub Restrictions is Row

// The same three restrictions, as a request may give them. Each label and each list is checked.
pub data RestrictionsInput { majors: Labels = [], counties: Labels = [], min_gpa: Gpa? = none }
pub RestrictionsInput is Json
pub RestrictionsInput is Row

pub fn RestrictionsInput.as_stored(self) -> RestrictionsInput {
  RestrictionsInput {
    majors: @majors.map(major => stored_label(major)),
    counties: @counties.map(county => stored_label(county)),
    min_gpa: @min_gpa,
  }
}

// What restrictions can ask about a student, with the labels as they're stored.
pub data Profile { major: Text, county: Text, gpa: Gpa? }
pub Profile is Row

pub spec fn meets(student: Profile, asked: Restrictions) -> Bool {
  (asked.majors.size == 0 or any major in asked.majors { major == student.major })
    and (asked.counties.size == 0 or any county in asked.counties { county == student.county })
    and match asked.min_gpa {
      some(least) => student.gpa is some(gpa) and gpa >= least
      none => true
    }
}

pub fn Restrictions.admit(self, student: Profile) -> Bool {
  claim result == meets(student, self)

  if @min_gpa is some(least) and (student.gpa else return false) < least { return false }
  allows(@majors, student.major) and allows(@counties, student.county)
}

fn allows(labels: [Text], label: Str) -> Bool {
  labels.is_empty() or labels.any(allowed => allowed == label)
}

pub spec fn kinds_of(asked: Restrictions) -> Int {
  (if asked.majors.size > 0 { 1 } else { 0 })
    + (if asked.counties.size > 0 { 1 } else { 0 })
    + (if asked.min_gpa is not none { 1 } else { 0 })
}

// How many of the three restrictions the donor has set.
pub fn Restrictions.count(self) -> Int {
  claim result == kinds_of(self)

  [not @majors.is_empty(), not @counties.is_empty(), @min_gpa is not none].count(is_set => is_set)
}
