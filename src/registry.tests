import ./helpers { amina, hassan, parse_spellings, search, state_of }

fn registry_of(searches: [(Str, Str)]) -> Registry { state_of(searches).registry }

fn Registry.namesakes_of(self, id: SearchId) -> List<SearchId> { @namesakes(id, @get(id)) }

fn Registry.score_of(self, one: Int, other: Int) -> Int? {
  Scales { registry: self }.pair_score(@get(SearchId(one)), @get(SearchId(other)))
}

test "relatives match however they spell each other's names" {
  registry = registry_of([(amina, "name=Xasan; family=Youssouf"), (hassan, "name=Aamino Hodan")])
  expect registry.namesakes_of(SearchId(1)) == [SearchId(2)]
  expect registry.namesakes_of(SearchId(2)) == [SearchId(1)]

  // Hassan gave only a name, so his direction is the weaker.
  expect registry.score_of(1, 2) == 10 and registry.score_of(2, 1) == 10
}

test "a fit in only one direction is no match" {
  registry = registry_of([
    (amina, hassan),
    (hassan, "name=Fatima; family=Yusuf"),
    (hassan, "name=Amina; family=Nur"),
  ])
  expect registry.namesakes_of(SearchId(1)) == [SearchId(3)]
  expect registry.score_of(1, each(2, 3)) is none
  expect registry.score_of(each(2, 3), 1) is none
}

test "names that only begin alike are no match" {
  registry = registry_of([("name=Amina", "name=Nur"), ("name=Nur", "name=Amin")])
  expect registry.matches(SearchId(each(1, 2))).is_empty()
}

test "a search isn't its own namesake" {
  expect registry_of([("name=Nur", "name=Nur")]).namesakes_of(SearchId(1)).is_empty()
}

test "a detail is worth less while many callers have it" {
  var registry = registry_of([(amina, hassan), (hassan, amina)])
  expect registry.score_of(1, 2) == 19

  others = List.filled_by(62, i => registry.file(search("name=Nur; family=Yusuf", amina, 2 + i)))
  expect registry.score_of(1, 2) == 14

  for id in others { registry.remove(id) }
  expect registry.score_of(1, 2) == 19
}

test "a new equivalence applies to searches that were filed before it" {
  var registry = registry_of([("name=Bill", "name=Ann"), ("name=Ann", "name=William")])
  expect registry.namesakes_of(SearchId(1)).is_empty()

  for id in registry.ids() {
    _ = registry.respell(id, parse_spellings("names: Bill = William"))
  }

  expect registry.namesakes_of(SearchId(1)) == [SearchId(2)]
  expect registry.score_of(1, 2) == 10
}

test "an id is never used again" {
  var registry = registry_of([(amina, hassan)])
  registry.remove(SearchId(1))
  expect registry.file(search(amina, hassan, 0)) == SearchId(2)
}

// Each row is one name.
const equivalent_spellings: List<List<Text>> = [
  ["Fatima", "Fatimah", "Faadumo"],
  ["Saleh", "Salih", "Salah"],
  ["Marzieh", "Marzia", "Marziyeh"],
  ["Mohamed Saleh", "Muhammad Salih", "Mehmet Salah"],
  ["Abdulrahman", "Abdul Rahman", "Abd al Rahman", "Abdirahman"],
  ["Nurjahan", "Nur Jahan", "Noor Ja Han"],
  ["Mohamed Ali", "Muhammad Ali", "Maxamed Cali"],
  ["Fatima Zahra", "Fatimah Zahra", "Fatma Zahrah"],
  ["Abdirahman Abboud", "Abdul Rahman Abboud", "Abd al Rahman Abud"],
]

type Pick = Int where 0 <= it < 12

test "a name weighs by all who have it, however each of them spells it" (picks: [Pick; 6]) {
  set_time_limit(120s)
  for row in equivalent_spellings {
    names = picks.map(pick => "name={row[pick % row.size]}")
    registry = registry_of(names.map(name => (name[..], name[..])))
    for one, first in names {
      for other, second in names {
        expect (first, second, registry.score_of(one + 1, other + 1))
          == (first, second, some(scoring.weight(names.size, names.size)))
      }
    }
  }
}

// Each row is one part of a name, in three spellings that agree.
table Part   | spellings: [Str; 3] {
  mohamed    | ["Mohamed", "Muhammad", "Maxamed"]
  ali        | ["Ali", "Cali", "Aly"]
  fatima     | ["Fatima", "Fatimah", "Faadumo"]
  saleh      | ["Saleh", "Salih", "Salah"]
  marzieh    | ["Marzieh", "Marzia", "Marziyeh"]
  rabieh     | ["Rabieh", "Rabih", "Rabyh"]
  andreh     | ["Andreh", "Andrea", "Andreah"]
  abdirahman | ["Abdirahman", "Abdul Rahman", "Abd al Rahman"]
  nurjahan   | ["Nurjahan", "Nur Jahan", "Noor Ja Han"]
  zacharia   | ["Zacharia", "Zaccharia", "Zakchariah"]
  abboud     | ["Abboud", "Abud", "Abood"]
}

// A seeker and one caller write `chosen`, and three callers write `usual`. Any of them may add a
// nickname. All four have the name, so it's to be worth the same for each.
fn expect_same_weight(chosen: Str, usual: Str) {
  for (sought, given) in [
    ("{chosen}", "{chosen}"),
    ("Bibi {chosen}", "{chosen}"),
    ("{chosen} Bibi", "Tutu {chosen}"),
  ] {
    if max(sought.words().count(), usual.words().count()) > 6 { continue }
    names = [given[..], usual, usual, usual].map(name => "name={name}")
    registry = registry_of(names.map(name => (name[..], "name=Tom"[..])))
    seeker = search("name=Tom", "name={sought}", 9)
    fits = registry.ids().map(id => registry.fit(seeker, registry.get(id)))
    expect (sought, usual, fits) == (sought, usual, List.filled(4, Int(scoring.weight(4, 4))))
  }
}

test "a name of two parts weighs the same in any spellings, with or without a nickname" {
  set_time_limit(120s)
  (first, second) = (each(Part.all).spellings, each(Part.all).spellings)
  for one in 0..3 {
    for other in 0..3 {
      expect_same_weight(
        "{first[one]} {second[other]}",
        "{first[(one + 1) % 3]} {second[(other + 1) % 3]}",
      )
    }
  }
}

type Spelling = Int where 0 <= it < 3
type Parts = List<(Part, Spelling, Spelling)> where 1 <= it.size <= 5

test "a longer name weighs the same in any spellings, with or without a nickname" (parts: Parts) {
  set_time_limit(120s)
  expect_same_weight(
    parts.map(((part, chosen, _)) => part.spellings[chosen]).join(" "),
    parts.map(((part, _, usual)) => part.spellings[usual]).join(" "),
  )
}

const ignored_words: List<Text> = ["", "al", "el", "bin", "de la", "camp"]

test "a name weighs the same with any ignored words before, inside or after it" {
  set_time_limit(120s)
  (first, second) = (each(Part.all).spellings, each(Part.saleh, Part.abdirahman).spellings)
  for at in 0..=2 {
    for index, chosen in ignored_words {
      usual = ignored_words[(index + 1) % ignored_words.size]
      spelling = index % 3
      next = (spelling + 1) % 3
      expect_same_weight(
        with_word_at([first[spelling], second[next]], at, chosen),
        with_word_at([first[next], second[spelling]], at, usual),
      )
    }
  }
}

fn with_word_at(parts: [Str], at: Size, word: Str) -> Text {
  "{parts[..at].join(" ")} {word} {parts[at..].join(" ")}"
}

test "a name weighs the same with its ignored words apart, run in or left out, in either order" {
  set_time_limit(120s)
  (part, spelling) = (each(Part.all).spellings, each(0..3))
  (first, second) = (part[spelling], part[(spelling + 1) % 3])
  for chosen in ["Abdul Karim al {first}", "Abdulkarim {first}", "Karim bin {first}"] {
    for usual in ["Abdul Karim {second}", "Abdulkarim el {second}", "{second} Abdulkarim"] {
      expect_same_weight(chosen, usual)
    }
  }
}

test "three words with endings weigh the same if all agree by their endings, or all by letters" {
  expect_same_weight("Fatimah Rabieh Marzieh", each("Fatima Rabia Marzia", "Fatimah Rabih Marzih"))
  expect_same_weight(
    "Cali Saleh Rabieh Marzieh",
    each("Ali Salah Rabia Marzia", "Ali Salih Rabih Marzih"),
  )
}

test "three words with endings weigh the same if they agree in different ways" {
  expect_same_weight("Saleh Rabieh Marzieh", "Salah Rabih Marzia")
}

test "a run-together name weighs by all who have it, but only if someone wrote it apart" {
  (sought, others, holders) = each(
    ("Nurahmad", "Nur Ahmed", 4),
    ("Nur Ahmed", "Nuraxmed", 4),
    ("Nurahmad", "Nurahmed", 1),
    ("Alim", "Kalim", 1),
  )
  names = [sought, others, others, others].map(name => "name={name}")
  registry = registry_of(names.map(name => (name[..], "name=Tom"[..])))
  expect registry.fit(search("name=Tom", "name={sought}", 9), registry.get(SearchId(1)))
    == scoring.weight(holders, 4)
}

test "a caller who gives a name twice is counted once" {
  (given, sought) = each(("Ali Cali", "Ali"), ("Nurahmad Nur Ahmed", "Nuraxmed"))
  registry = registry_of([("name={given}", "name=Tom"), ("name=Tom", "name={sought}")])
  expect registry.score_of(1, 2) == 10
}

// ## Details that aren't known

// What a caller writes for a detail, and whether the sample says that it means they don't know.
table Wording  | text: Str       | is_unknown: Bool {
  plain        | "unknown"       | true
  accented     | "Únknown?"      | true
  hyphenated   | "NOT-KNOWN"     | true
  apostrophe   | "Don’t know."   | true
  acute        | "don´t know"    | true
  bare         | "dont know"     | true
  hodan        | "Hodan"         | false
  with_a_name  | "Hodan unknown" | false
  misspelled   | "unnknown"      | false
  by_ear       | "unknovn"       | false
  part         | "known"         | false
  out_of_order | "known not"     | false
}

// The family name, the parents and the home.
type Wordings = [Wording; 4]

fn described(wordings: Wordings, leaves_out_unknowns: Bool) -> Text {
  var description = "name=Unknown"
  for at, wording in wordings {
    if wording.is_unknown and leaves_out_unknowns { continue }
    description.add("; {Detail.all[at + 1].name}={wording.text}")
  }

  description
}

// Returns how well each caller fits the person whom each seeks.
fn all_fits(searches: [(Wordings, Wordings)], leaves_out_unknowns: Bool) -> List<Int> {
  descriptions = searches.map(((me, sought)) => {
    (described(me, leaves_out_unknowns), described(sought, leaves_out_unknowns))
  })

  registry = registry_of(descriptions.map(((me, sought)) => (me[..], sought[..])))
  filed = registry.ids().map(id => registry.get(id))
  filed.flat_map(seeker => filed.map(other => registry.fit(seeker, other)))
}

test "saying that a detail isn't known scores the same as leaving it out" (
  searches: [(Wordings, Wordings); 4],
) {
  expect all_fits(searches, false) == all_fits(searches, true)
}

test "a given name is scored whatever it says, and so is a detail that isn't just as listed" {
  wording = each(Wording.all)
  both = "name={wording.text}; home={wording.text}"
  expect registry_of([(both, both), (both, both)]).score_of(1, 2)
    == if wording.is_unknown { 9 } else { 18 }
}
