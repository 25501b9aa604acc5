import random
import ./helpers { profile }

// Every key is worth 10 points here, but for the key of Ali, which is common.
data AliIsCommon {}

AliIsCommon is Weights {
  spec fn worth(self, key: Key) -> Int { @weigh(key) }
  fn weigh(self, key: Key) -> Points {
    if key.code == Key(key.detail, "ale").code { 3 } else { 10 }
  }
}

// Keys differ in what they're worth, so a part may outscore its whole.
data Uneven {}

Uneven is Weights {
  spec fn worth(self, key: Key) -> Int { @weigh(key) }
  fn weigh(self, key: Key) -> Points { Int(key.code % 20) }
}

fn fit_of(sought: Str, found: Str) -> Int? { fit(profile(sought), profile(found), AliIsCommon {}) }

fn born(first: years.Year, last: years.Year) -> Years { Years { first, last } }

test "a detail loses a point each time its holders double" {
  expect [1, 2, 4, 1_024].map(holders => weight(holders, 1_024)) == [11, 10, 9, 1]
  expect weight(1, 2) == 10
  expect weight(50_000, 50_000) == 0
}

test "details that agree add up, and rare ones count for more" {
  expect fit_of("name=Amina", "name=Aamino") == 10
  expect fit_of("name=Amina; family=Warsame", "name=Aamino; family=Warsami") == 20
  expect fit_of("name=Amina; family=Ali", "name=Aamino; family=Cali") == 13
  expect fit_of("name=Amina; born=1990", "name=Aamino; age=36") == 14
}

test "a detail that one side doesn't know costs nothing, and one that differs costs four" {
  expect fit_of("name=Amina; mother=Hodan", "name=Amina; home=Kismayo; born=1990") == 10
  expect fit_of("name=Amina; mother=Hodan", "name=Amina; mother=Sahra") == 6
  expect fit_of("name=Amina; mother=Hodan; father=Nur", "name=Amina; mother=Nur; father=Hodan") == 2
}

test "a detail earns what its commonest word does, whichever of its words agree" {
  expect fit_of("name=Ali Nur Warsame", each("name=Ali Nur Warsame", "name=Warsame Nur")) == 3
  expect fit_of("name=Ali Nur", "name=Ali Warsame") == 3
  expect fit_of("name=Nur Warsame", "name=Nur Warsame") == 10
  expect fit_of("name=Nur", "name=Ali Nur") == 10
}

test "a name's long keys begin as its words do, so that there are few to index" {
  word = each("mana", "𐌰𐌱𐌲𐌳", "काकि")
  expect profile("name={word.repeat(3)}leh {word.repeat(3)}reh").name_beginnings()
    == [Key(:name, word).beginning()]
}

test "a sister doesn't fit, however much else she shares" {
  family = "family=Warsame; mother=Hodan; father=Nur; home=Kismayo; born=1990"
  expect fit_of("name=Amina; {family}", "name=Fatima; {family}") is none
}

test "an estimated age may be five years out, and a vague one earns nothing" {
  expect [1990, 1992, 1993, 1995, 1996, 1984].map(year => {
    birth_points(born(1990, 1990), born(year, year))
  }) == [4, 4, 3, 3, -4, -4]

  expect birth_points(born(1985, 1995), born(1990, 1990)) == 2
  expect birth_points(born(1970, 1993), born(1990, 1990)) == 1
  expect birth_points(born(1900, 2020), born(1990, 1990)) == 0
}

test "a score doesn't depend on the order of the keys" (seed: Int) {
  (sought, found) = each(
    ("name=Nur Ali", "name=Nur Ali"),
    ("name=Nur Ali Saleh; home=Homs", "name=Nurali Salih; home=Homs"),
    ("name=Saleh Nur", "name=Saleh"),
  )
  var shuffled = profile(sought), rng = random.new(seed)
  rng.shuffle(edit shuffled.keys)
  expect fit(shuffled, profile(found), Uneven {}) == fit(profile(sought), profile(found), Uneven {})
}
