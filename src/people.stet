// How a caller describes a person, whether themselves or the relative they seek.
import time
import ./refusal { Refusal }
import ./words
import ./years { Years }

const max_wording_size = 200
pub const max_words = 6

// The details that are given in words. `name` is the given name, with any nicknames.
pub type Detail = name | family | mother | father | home

// One detail, as the caller spelled it.
pub type Wording = Text where 1 <= it.size <= max_wording_size

pub data Person {
  name: Wording,
  family: Wording? = none,
  mother: Wording? = none,
  father: Wording? = none,
  home: Wording? = none,
  born: Years? = none,
  note: Text? = none,  // Anything else, for the caseworker to read.
}

pub fn Person.wording(self, detail: Detail) -> Wording? {
  match detail {
    :name => @name
    :family => @family
    :mother => @mother
    :father => @father
    :home => @home
  }
}

// Writes a person in the form that `parse` reads.
pub fn Person.description(self) -> Text {
  var fields = Detail.all.filter_map(detail => "{detail.name}={try @wording(detail)}")
  if @born is some(born) { fields.push("born={born.range()}") }
  if @note is some(note) { fields.push("note={note}") }
  fields.join("; ")
}

// Reads a description such as "name=Amina; family=Yusuf; age=30-35".
pub fn parse(description: Str, today: time.Date) -> Person {
  var fields = split_fields(description)
  person = Person {
    name: take_wording(edit fields, :name) else fail Refusal.nameless,
    family: take_wording(edit fields, :family),
    mother: take_wording(edit fields, :mother),
    father: take_wording(edit fields, :father),
    home: take_wording(edit fields, :home),
    born: take_years(edit fields, today),
    note: fields.swap_remove("note"),
  }

  // A misspelled field would otherwise be lost without the caller knowing.
  if not fields.is_empty() { fail Refusal.field }
  person
}

fn split_fields(description: Str) -> Map<Text, Text> {
  var fields = Map<Text, Text>()
  for field in description.split(';') {
    if field.is_blank() { continue }
    (label, value) = field.cut('=')
    key = label.trim().lower_ascii()
    if fields.has(key) { fail Refusal.field }
    fields[key] = (value else fail Refusal.field).trim()
  }

  fields
}

fn take_wording(edit fields: Map<Text, Text>, detail: Detail) -> Wording? {
  // A search's keys are made from these words, so this is what limits its cost.
  claim if succeeds and result is some(taken) {
    words.split(taken).size <= 6 and words.split(taken).sum(word => word.size) <= 200
  }

  text = try fields.swap_remove(detail.name)

  // In "name=Amina, family=Yusuf", the family name would otherwise pass for a nickname.
  if text.has('=') { fail Refusal.field }
  wording = Wording.of(text) else fail Refusal.wording
  spelled_out = words.split(wording)
  if not 1 <= spelled_out.size <= max_words { fail Refusal.wording }

  // One sign may stand for several letters.
  if spelled_out.sum(word => word.size) > max_wording_size { fail Refusal.wording }
  wording
}

fn take_years(edit fields: Map<Text, Text>, today: time.Date) -> Years? {
  born = match (fields.swap_remove("born"), fields.swap_remove("age")) {
    (none, none) => return none
    (some(birth), none) => years.from_birth(birth, today)
    (none, some(age)) => years.from_age(age, today)
    (some(_), some(_)) => none
  }

  if born is none { fail Refusal.years }
  born
}
