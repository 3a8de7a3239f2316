// What a donor asks of a student.
import json { Json }
import sql { Row }
import unicode

// A major or a county. It's stored as its key, so that "Kern " and "kern" are the same county.
pub type Label = Text
  where 1 <= unicode.name_key(it).char_count() <= 100, "must have 1 to 100 characters"

pub fn stored_label(label: Str) -> Label { unicode.name_key(label) }

pub type Labels = List<Label> where it.size <= 200
pub type Gpa = Decimal(2) where 0 <= it <= 5

// A student has to meet all three. An empty list admits everyone, and any other admits those who
// have one of its items.
pub data Restrictions { majors: Labels = [], counties: Labels = [], min_gpa: Gpa? = none }
pub Restrictions is Json
pub Restrictions is Row

pub fn Restrictions.as_stored(self) -> Restrictions {
  Restrictions {
    majors: @majors.map(major => stored_label(major)),
    counties: @counties.map(county => stored_label(county)),
    min_gpa: @min_gpa,
  }
}
