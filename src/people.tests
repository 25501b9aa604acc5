test "fields may come in any order, in any case and with spaces around them" {
  expect parse(" Home = Kismayo ;name=Amina Hodan; note=a=b;")
    == Person { name: "Amina Hodan", home: "Kismayo", note: "a=b" }
}

test "a description that would lose something is refused" {
  expect parse("") fails :nameless
  expect parse("family=Yusuf") fails :nameless
  expect parse("Amina") fails :field
  expect parse("name=Amina; famly=Yusuf") fails :field
  expect parse("name=Amina; NAME=Hodan") fails :field
}

test "a detail has one to six words, in at most 200 bytes" {
  expect parse("name=a b c d e f").name == "a b c d e f"
  expect parse("name={"a".repeat(200)}").name.size == 200
  expect parse("name={each("", "?", "a b c d e f g", "a".repeat(201))}") fails :wording
}
