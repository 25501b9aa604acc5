// Who matches under the group's spellings, and that no spelling hides a tie.
import server/scenarios
import ../helpers { amina, hassan, spellings_file }
import ../main { with_server }
import ./steps { compare, file, is_refused, restart_with, send, sign_in }

with scenarios

// Amina seeks her brother by one of these names, and he gives the other. Maya signs in.
fn file_brother_as(one: Str, other: Str) {
  sister = "{amina}; born=1990"
  (sought, given) = each((one, other), (other, one))
  _ = file("sister", sister, "name={sought}; family=Yusuf; born=1985")
  _ = file("brother", "name={given}; family=Yusuf; born=1985", sister)
  sign_in("maya")
}

// A brother seeks his sister. One caller gives `odd` and fifteen give `usual`, and nothing else
// tells them apart, so the caseworker has to be shown a tie.
fn expect_descriptions_to_tie(sought: Str, odd: Str, usual: Str, score: Int) {
  with_server(() => {
    brother = "{hassan}; born=1985"
    _ = file("1", brother, sought)
    _ = file("2", odd, brother)
    for id in 3..=17 { _ = file("{id}", usual, brother) }

    sign_in("maya")
    pairs = List.filled_by(16, i => "PAIR 1 {i + 2} score={score} rivals=15\n")
    expect send("maya", "REVIEW") == "{pairs.join("")}OK"
    expect is_refused("maya", "APPROVE 1 2", "rivals")
  })
}

// The same, where only the given names differ.
fn expect_a_tie(sought: Str, odd: Str, usual: Str) {
  expect_descriptions_to_tie(
    "name={sought}; born=1990",
    "name={odd}; born=1990",
    "name={usual}; born=1990",
    10,
  )
}

// One long name in two spellings, which have no key in common for the whole of it.
fn long_name() -> (Str, Str) {
  (one, other) = each(
    ("Abdul Karim al Masri", "Abdulkarim Masri"),
    ("Saleh Rabieh Marzieh", "Salah Rabih Marzia"),
  )
  each((one, other), (other, one))
}

// Olena Karimov seeks one name, and two who seek her give the others. Neither can be chosen unseen.
fn expect_two_karimovs_to_tie(caseworker: Str, sought: Str, one: Str, other: Str) {
  olena = "name=Olena; family=Karimov"
  _ = file("olena", olena, "name={sought}; family=Karimov")
  _ = file("one", "name={one}; family=Karimov", olena)
  _ = file("other", "name={other}; family=Karimov", olena)
  expect send(caseworker, "REVIEW") == "PAIR 1 2 score=17 rivals=1\nPAIR 1 3 score=17 rivals=1\nOK"
  expect is_refused(caseworker, "APPROVE 1 2", "rivals")
}

// The sample's lines, and the members of each, in reverse order.
fn reversed_sample() -> Text {
  lines = spellings_file.lines().filter(line => not line.starts_with("#")).filter_map(line => {
    (kind, members) = line.cut(':')
    "{kind}:{(try members).split('=').list().reversed().join("=")}"
  })

  lines.reversed().join("\n")
}

// Amina and Hassan each say who his mother is. Maya signs in.
fn file_with_mother(hers: Str, his: Str) {
  _ = file("amina", "name=Amina", "name=Hassan; mother={hers}")
  _ = file("hassan", "name=Hassan; mother={his}", "name=Amina")
  sign_in("maya")
}

// ## Spellings

test "relatives aren't missed over how a name is spelled" {
  (one, other) = each(
    ("Saleh", "Salih"),
    ("Saleh", "Salah"),
    ("Marzieh", "Marzia"),
    ("Abdulrahman", "Abdul Rahman Abboud"),
    ("Abdirahman", "Abboud Abd al Rahman"),
    ("Zacharia", "Zaccharia"),
  )
  with_server(() => {
    file_brother_as(one, other)
    expect send("maya", "REVIEW") == "PAIR 1 2 score=23 rivals=0\nOK"
  })
}

test "a family name earns its points in either spelling" {
  with_server(() => {
    _ = file("amina", "name=Amina; family=Saleh", "name=Hassan; family=Saleh")
    _ = file("hassan", "name=Hassan; family=Salih", "name=Amina; family=Salih")
    sign_in("maya")
    expect send("maya", "REVIEW") == "PAIR 1 2 score=19 rivals=0\nOK"
  })
}

test "names that only begin with the same ignored words don't match" {
  with_server(() => {
    file_brother_as("Abd al Rahman Abboud", "Abd al Karim")
    expect send("maya", "REVIEW") == "OK"
    expect is_refused("maya", "COMPARE 1 2", "unmatched")
  })
}

test "a caller who spells a name as the seeker did is no better than fifteen who don't" {
  (chosen, usual) =
    each(("Fatimah", "Fatima"), ("Nur Jahan", "Nurjahan"), ("Maxamed Cali", "Muhammad Ali"))
  expect_a_tie(chosen, chosen, usual)
}

test "a long name beside a nickname is no rarer for being spelled as the seeker did" {
  expect_a_tie("Abd al Rahman Abboud Nuri", "Abd al Rahman Abboud", "Abdirahman Abud")
}

test "a caller with an odd spelling, or just part of a name, is no better than fifteen who fit" {
  (sought, odd, usual) = each(
    ("Rabieh", "Rabih", "Rabia"),
    ("Abdul Rahman", "Rahman", "Abdirahman"),
    ("Nur Jahan", "Jahan", "Nurjahan"),
  )
  expect_a_tie(sought, odd, usual)
}

test "a name is no rarer for having an ignored word as the seeker wrote it" {
  (chosen, usual) = each(
    ("al-Masri", "el-Masri"),
    ("Abdel Karim", "Abdul Karim"),
    ("Kakuma camp", "Kakuma"),
    ("Nur al Din", "Nur el Din"),
  )
  expect_a_tie(chosen, chosen, usual)
}

test "a long name is no rarer for being spelled as the seeker did" {
  (chosen, usual) = long_name()
  expect_a_tie(chosen, chosen, usual)
}

test "a father's long name is no rarer for being spelled as the seeker did" {
  (chosen, usual) = long_name()
  sought = "name=Idris; father={chosen}"
  expect_descriptions_to_tie(sought, sought, "name=Idris; father={usual}", 12)
}

test "a run-together name hides no tie between its listed spellings" {
  (sought, one, other) = each(
    ("Muhammadali", "Muhammad Ali", "Mohamed Ali"),
    ("Mehmetali", "Muhammad Ali", "Mohamed Ali"),
    ("Nurahmad", "Nur Ahmad", "Nur Ahmed"),
    ("Muhammadali", "Muhammadali", "Mohamed Ali"),
    ("Mohamed Ali", "Muhammadali", "Mehmetali"),
  )
  with_server(() => {
    sign_in("maya")
    expect_two_karimovs_to_tie("maya", sought, one, other)
  })
}

test "a run-together name matches its words written apart, but not another run-together spelling" {
  with_server(() => {
    _ = file("olena", "name=Olena", "name=Nurahmad")
    _ = file("together", "name=Nurahmed", "name=Olena")
    sign_in("maya")
    for list in ["REVIEW", "WEAK"] { expect send("maya", list) == "OK" }

    _ = file("apart", "name=Nur Ahmed", "name=Olena")
    expect send("maya", "REVIEW") == "OK"
    expect send("maya", "WEAK") == "PAIR 1 3 score=9 rivals=0\nOK"
  })
}

test "one more spelling of a name takes no match from a run-together name" {
  with_server(() => {
    sister = "{amina}; born=1990"
    _ = file("brother", "name=Maxamed Cali; family=Yusuf; born=1988", sister)
    _ = file("sister", sister, "name=Mohamedali; family=Yusuf; born=1988")
    sign_in("before")
    expect send("before", "REVIEW") == "PAIR 1 2 score=23 rivals=0\nOK"

    restart_with("{spellings_file}names: Mahamat = Mohamed", "after")
    expect send("after", "REVIEW") == "PAIR 1 2 score=23 rivals=0\nOK"
  })
}

test "the order within the list hides no tie" {
  (one, other) = each(("Maksud", "Maqsud"), ("Jackson", "Jakson"))
  spellings = each(
    "{spellings_file}",
    spellings_file.replace("k = c = q = ck", "c = k = q = ck"),
    spellings_file.replace("ks = x", "x = ks"),
    "{spellings_file}letters: q = k",
    reversed_sample(),
  )
  with_server(() => {
    restart_with(spellings, "maya")
    expect_two_karimovs_to_tie("maya", one, one, other)
  })
}

test "a new ending works together with a listed swap of letters" {
  with_server(() => {
    (sought, given, listed) = each(
      ("Karimow", "Karimowa", "PAIR 1 2 score=10 rivals=0\nOK"),
      ("Karimowa", "Karimov", "PAIR 1 2 score=10 rivals=0\nOK"),
      ("Karim", "Karimowa", "OK"),
    )
    restart_with("{spellings_file}endings: ov = ova", "maya")
    _ = file("olena", "name=Olena; family={given}", "name=Timur")
    _ = file("timur", "name=Timur", "name=Olena; family={sought}")
    expect send("maya", "REVIEW") == listed
    expect send("maya", "WEAK") == "OK"
  })
}

// ## Details that aren't known

test "a mother who isn't known neither loses nor earns, and the caseworker sees what was typed" {
  (hers, his, points) = each(
    ("unknown", "Hodan", 0),
    ("Don't know.", "Hodan", 0),
    ("unknown", "unknown", 0),
    ("Hodan", "NOT KNOWN", 0),
    ("Hodan unknown", "Hodan", 10),
  )
  with_server(() => {
    file_with_mother(hers, his)
    expect send("maya", "REVIEW") == "PAIR 1 2 score=10 rivals=0\nOK"
    compared = compare("maya", "1 2")
    expect compared.descriptions[..2]
      == ["SEEKS 1 name=Hassan; mother={hers}", "IS 2 name=Hassan; mother={his}"]
    expect compared.fits[0]
      == "FIT {10 + points} name=10 family=0 mother={points} father=0 home=0 born=0"
  })
}

test "a caller who doesn't know his mother is still a rival of one who names her" {
  with_server(() => {
    file_with_mother("Hodan", "Hodan")
    _ = file("namesake", "name=Hassan; mother=not known", "name=Amina")
    expect send("maya", "REVIEW") == "PAIR 1 2 score=10 rivals=1\nPAIR 1 3 score=9 rivals=1\nOK"
    expect send("maya", "WEAK") == "PAIR 1 3 score=9 rivals=1\nOK"
  })
}

test "a new way to say unknown applies to the searches already filed" {
  with_server(() => {
    without = spellings_file.replace("unknown:", "#")
    restart_with(without, "before")
    file_with_mother("unknown", "Hodan")
    for list in ["REVIEW", "WEAK"] { expect send("before", list) == "OK" }

    restart_with("{without}\nunknown: unknown", "after")
    expect send("after", "REVIEW") == "PAIR 1 2 score=10 rivals=0\nOK"
  })
}
