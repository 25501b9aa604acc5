fn read_person(description: Str) -> Person {
  parse(description, time.Date { year: 2027, month: 1, day: 8 })
}

test "fields may come in any order, in any case and with spaces around them" {
  expect read_person(" Home = Kismayo ;name=Amina Hodan; note=a=b;")
    == Person { name: "Amina Hodan", home: "Kismayo", note: "a=b" }
}

test "a description that would lose something is refused" {
  expect read_person("") fails :nameless
  expect read_person("family=Yusuf") fails :nameless
  expect read_person("Amina") fails :field
  expect read_person("name=Amina; famly=Yusuf") fails :field
  expect read_person("name=Amina{each(",", "", "؛")} family=Yusuf") fails :field
  expect read_person("name=Amina; NAME=Hodan") fails :field
}

test "a detail has one to six words, in at most 200 bytes" {
  expect read_person("name=a b c d e f").name == "a b c d e f"
  expect read_person("name={"a".repeat(200)}").name.size == 200
  expect read_person("name={each("", "?", "a b c d e f g", "a".repeat(201))}") fails :wording
}

// This sign of three bytes is read as a word of fifteen.
test "a detail isn't larger for being written in signs that stand for several letters" {
  expect read_person("name={"\u{3316}".repeat(13)}").name.size == 39
  expect read_person("name={"\u{3316}".repeat(each(14, 66))}") fails :wording
}

test "a detail of the full size is accepted in any script" {
  word = each("Amína", "مُحَمَّد", "Олена", "ሰላም", "सीता", "한글", "Işık")
  wording = word.repeat(200 / word.size)
  expect read_person("name={wording}").name == wording
}

test "a description may have a year of birth or an age, but not both" {
  expect read_person("name=Amina; born=1990").born == Years { first: 1990, last: 1990 }
  expect read_person("name=Amina; age=36").born == Years { first: 1990, last: 1991 }
  expect read_person("name=Amina; {each("born=36", "age=1990", "born=1990; age=36")}") fails :years
}

test "a description is shown as it was given" {
  description = each(
    "name=Amina",
    "name=Amina; born=1990",
    "name=Amína; family=Nur; mother=Hodan; father=Ali; home=Baidoa; born=1990-1992; note=a scar",
  )
  expect read_person(description).description() == description
}

test "any field is either refused or read back the same" (text: Text) {
  field = each("name", "name=Nur; home", "name=Nur; age", "name=Nur; born", "name=Nur; note")
  person = read_person("{field}={text}") catch _ { return }
  expect read_person(person.description()) == person
}
