import random
import ./helpers { parse_spellings, sample_spellings, spellings_file }
import ./keys { Code }

fn share_a_key(one: [Key], other: [Key]) -> Bool {
  one.any(
    key => other.any(theirs => key.code == theirs.code and not (key.is_guess and theirs.is_guess))
  )
}

fn agree(file: Str, first: Str, second: Str) -> Bool {
  spellings = parse_spellings(file)
  share_a_key(spellings.keys(:name, first), spellings.keys(:name, second))
}

test "the sample joins spellings of one name" {
  for (first, second) in [
    ("Mohammed", "Muhamad"),
    ("MAXAMED", "مُحَمَّد"),
    ("Youssouf", "Yuusuf"),
    ("Fatimah", "Fatma"),
    ("Khadija", "Hadidjah"),
    ("Abdul Rahman", "Abd al-Rahman"),
    ("al-Masri", "Masry"),
    ("El Masri", "Elmasri"),
    ("Amina Hodan", "Hodhan"),
    ("Sasha", "Olexandr"),
  ] {
    expect agree(spellings_file, first, second)
  }
}

test "the sample keeps apart the names that brothers and sisters have" {
  for (first, second) in [
    ("Hassan", "Hussein"),
    ("Amin", "Amina"),
    ("Nadia", "Nada"),
    ("Hanieh", "Hana"),
    ("Mohamed", "Mahmoud"),
    ("al-Masri", "al-Halabi"),
    ("Abd al Rahman", "Abd al Karim"),
    ("11", "1"),
  ] {
    expect not agree(spellings_file, first, second)
  }
}

test "an ending doesn't undo listed letters, nor letters an ending" {
  (first, second) = each(
    ("Saleh", "Salih"),
    ("Saleh", "Salah"),
    ("Salih", "Salah"),
    ("Sameh", "Samih"),
    ("Fateh", "Fatih"),
    ("Marzieh", "Marzia"),
    ("Hanieh", "Hania"),
  )
  expect agree(spellings_file, first, second)
}

test "a doubled letter doesn't count, even in a listed pair or an ending" {
  (first, second) = each(
    ("Zaccharia", "Zacharia"),
    ("Mukkhtar", "Mukhtar"),
    ("Saleeh", "Saleh"),
    ("Saleeh", "Salih"),
    ("Zaccharia", "Zakcharia"),
    ("Mukkhtar", "Muqhtar"),
    ("Sapphira", "Sapfira"),
    ("Haneeeh", "Hania"),
  )
  expect agree(spellings_file, first, second)
}

test "words that are run together agree, with a nickname or another word beside them" {
  (first, second) = each(
    ("Abdulrahman", "Abdul Rahman Abboud"),
    ("Abdirahman", "Abboud Abd al Rahman"),
    ("Nurjahan", "Nur Jahan Nuri"),
    ("Deirezzor", "Deir ez Zor Syria"),
  )
  expect agree(spellings_file, first, second)
}

test "a name isn't ignored for being like an ignored word" {
  name = each("Dee", "Vann")
  expect agree(spellings_file, "{name} Sok", name)
}

test "only the group's file makes different letters alike" {
  expect agree("", "Hässan", "hasan")
  expect not agree("", "Qasim", "Kasim")
  expect agree("letters: k = q", "Qasim", "Kasim")
  expect agree("endings: a = ah", "Sarah", "Sara")
  expect not agree("endings: a = ah", "Ahmad", "Amad")
  expect agree("letters: u = oo", "Nur", each("Noor", "Nor", "Nooor"))
  expect not agree("letters: 7 = h", "77", "7")
}

test "groups that share a member are one group, in any order" {
  lines = ["names: Bill = Will", "names: Liam = William", "names: Wilyam = Vil", "letters: w = v"]
  file = (if each(true, false) { lines.reversed() } else { lines.map(line => line) }).join("\n")
  expect not agree(file, "Bill", "Liam")
  expect agree("{file}\nletters: i = y", "Bill", "Liam")
}

test "letters that could only be spelled out as another group's don't sound like that group" {
  file = "letters: k = c\nletters: h = kh\nletters: ch = tch"
  expect agree(file, "Chad", "Tchad")
  expect not agree(file, "Chad", each("Khad", "Had"))
}

test "long names agree and differ as short ones do, however late they part" {
  stem = each("mana", "мана", "𐌰𐌱").repeat(each(1..20))
  expect agree(spellings_file, "{stem}sali", each("{stem}saly", "{stem} Sali"))
  expect agree(spellings_file, "{stem}saleh", "{stem}salah")
  expect not agree(spellings_file, "{stem}sali", each("{stem}salu", "{stem}salin"))
}

test "any text agrees with itself" (text: Text) { expect agree(spellings_file, text, text) }

// ## Names of several words

type Word = abd | al | abdul | rahman | nur | jahan | fatimah | saleh | maxamed | cali
type FewWords = List<Word> where 1 <= it.size <= 3
type Name = List<Word> where 1 <= it.size <= 5

fn written(name: [Word]) -> Text { name.map(word => word.name).join(" ") }

// A name that keeps all its keys keeps all its agreements.
test "nicknames never take a key from a name" (name: Name, nicknames: FewWords) {
  if name.last() is some(:abd | :al | :abdul) { return }
  before = each(0..=nicknames.size)
  longer = sample_spellings.keys(:name, written(nicknames[..before] + name + nicknames[before..]))
  expect sample_spellings.keys(:name, written(name)).filter(key => not longer.has(key)) == []
}

// ## Words that are run together

// Most of these have a listed name inside them, or make one or a listed pair with a neighbour.
const unlisted_words: List<Text> = [
  "Nur", "Li", "Din", "Amin", "Jamal", "Khalid", "Malik", "Tarik", "Idris", "Isaac", "Dawud",
  "Huda", "Farah", "Saleh", "Zahra", "Shah", "Philip", "Nuh", "Idil",
]

// Each name that `file` lists, in all its spellings, and then each unlisted word by itself.
fn names_of(file: Str) -> List<List<Text>> {
  listed = file.lines().filter_map(line => line.strip_prefix("names:"))
  listed.map(line => line.split('=').map(name => "{name.trim()}"))
    + unlisted_words.map(word => [word])
}

fn expect_to_agree_when_run_together(spellings: Spellings, apart: [Text], together: [Text]) {
  (several, one) = (apart.join(" "), together.join("").replace(" ", ""))
  if several.words().count() > 6 { return }
  expect (several, one, share_a_key(spellings.keys(:name, several), spellings.keys(:name, one)))
    == (several, one, true)
}

test "two words agree with the one word that any of their listed spellings make" {
  set_time_limit(120s)
  names = names_of(spellings_file)
  first = names[each(0..names.size)]
  for second in names {
    apart = [first[first.size - 1], second[0]]
    for one in first {
      for other in second {
        expect_to_agree_when_run_together(sample_spellings, apart, [one, other])
      }
    }
  }
}

// The second is inside a name that the sample lists, and the third begins and ends with letters
// that its neighbours may swallow.
const further_names: Str = """
  names: Mahamat = Mohamed
  names: Rahman = Rehman
  names: Habak = Kabat = Shuf
  """

test "three words agree with the one word that any of their listed spellings make" (seed: Int) {
  set_time_limit(120s)
  var rng = random.new(seed)
  file = spellings_file + if rng.below(2) == 0 { further_names } else { "" }
  (spellings, names) = (parse_spellings(file), names_of(file))
  for _ in 0..50 {
    chosen = List.filled_by(3, _ => names[rng.below(names.size)])
    expect_to_agree_when_run_together(
      spellings,
      chosen.map(name => name[rng.below(name.size)]),
      chosen.map(name => name[rng.below(name.size)]),
    )
  }
}

test "longer names agree with the one word that their listed spellings make" {
  (apart, together) = each(
    ("Maxamed Cali Xasan Axmed", "Mohamedalihassanahmed"),
    ("Mohamed Khalid Hassan Nur Yusuf Ali", "Mehmetkhalidxasannurjosephcali"),
  )
  expect agree(spellings_file, apart, together)
}

test "a listed name is found under any ending, across a space, or where it's part of another" {
  (apart, together) = each(
    ("Fatma Zahra", "Fatimahzahra"),
    ("Axmed Salah", "Ahmedsaleh"),
    ("Fatimah Saleh Rabieh", "Fatmasalehrabieh"),
    ("Amin Ahmad Saleh", "Aminahmedsaleh"),
    ("Maxamed Xasan", "Mohamedassan"),
    ("Mohamed Huda", "Mehmetuda"),
    ("Mohamed Huda", "Mohamedjuda"),
    ("Maxamed al Din", "Mehmetdin"),
    ("Isaac Huda Hassen", "Isaachudaxasan"),
    ("Abul Xasan", "Abu Lhassan"),
    ("Abdul Rahman", "Abdulrehman"),
    ("Abdul Rehman", "Abdirahman"),
  )
  expect agree(spellings_file + further_names, apart, together)
}

test "a word doesn't agree with others for having a listed name inside it" {
  (first, second) = each(
    ("Alim", "Kalim"),
    ("Alina", "Kalina"),
    ("Nurahmad", "Nurahmed"),
    ("Abdul Alim", "Abdul Kalim"),
    ("Mohamedali", "Mohamed"),
    ("Mohamedali", "Mohamed Omar"),
    ("Mahmoudali", "Mohamed Ali"),
    ("Nurhussein", "Nur Hassan"),
    ("Alinada", "Cali Nadia"),
    ("Ghassan", "Hassan"),
  )
  expect not agree(spellings_file, first, second)
}

// ## Every short word

// The sample's letters and endings, written out. The first of each group stands for it.
const sample_letters: List<List<Text>> = [
  "u o ou oo", "i e y ee ie", "k c q ck", "sh ch sch", "j dj dzh", "f ph", "v w", "h kh", "d dh",
  "t th", "g gh", "ks x",
].map(group => group.words().map(member => "{member}"))

const sample_endings: List<Text> = ["a", "ah", "eh"]

// Each alphabet has letters that make listed pairs or endings with each other.
fn short_words(longest: Size) -> List<Text> {
  alphabet = each("aeihk", "ckshx", "pfhkt", "djzhg", "ouaeb")
  var all_words: List<Text> = [""], latest: List<Text> = [""]
  for _ in 0..longest {
    latest = latest.flat_map(word => alphabet.chars.map(char => "{word}{char}"))
    all_words.extend(latest)
  }

  all_words
}

fn expect_all_to_agree(spelled: [Text], spellings: Spellings = sample_spellings) {
  keys = spelled.map(word => spellings.keys(:name, word))
  for one, first in spelled {
    for other, second in spelled {
      expect (first, second, share_a_key(keys[one], keys[other])) == (first, second, true)
    }
  }
}

test "a word agrees with itself under any listed ending" {
  for stem in short_words(4) {
    expect_all_to_agree(sample_endings.map(ending => stem + ending))
  }
}

test "words whose letters agree still do once endings are listed" {
  letters_only = parse_spellings(spellings_file.replace("endings:", "#"))
  for _, alike in short_words(4).group_by(word => letters_only.keys(:name, word)) {
    expect_all_to_agree(alike)
  }
}

test "writing any letter twice leaves a word's keys as they were" {
  for word in short_words(4) {
    keys = sample_spellings.keys(:name, word)
    for at in 0..word.size {
      doubled = word[..at + 1] + word[at..]
      expect (doubled, sample_spellings.keys(:name, doubled)) == (doubled, keys)
    }
  }
}

// README.md names these, and lets them be missed.
fn is_overlap(before: Str, letters: Str, after: Str) -> Bool {
  (letters.ends_with("c") and after.starts_with("h"))
    or (letters.starts_with("h") and before.ends_with("c"))
}

test "a word agrees with itself under any listed swap of letters, apart from the overlaps" {
  for word in short_words(3) {
    for at in 0..=word.size {
      (before, after) = (word[..at], word[at..])
      for group in sample_letters {
        swaps = group.filter(letters => not is_overlap(before, letters, after))
        expect_all_to_agree(swaps.map(letters => "{before}{letters}{after}"))
      }
    }
  }
}

// Replaces the longest listed letters at each point of the word as it was written, doubles and all.
fn plain_reading(word: Str) -> Text {
  if word.is_empty() { return "" }
  if sample_endings.has(word) { return "a" }
  var size = 0, sound = word[..1]
  for group in sample_letters {
    for member in group {
      if word.starts_with(member) and member.size > size { (size, sound) = (member.size, group[0]) }
    }
  }

  rest = plain_reading(word[max(size, 1)..])
  if rest.starts_with(sound.last_bytes(1)) { sound + rest[1..] } else { sound + rest }
}

test "words that read alike with their doubles in agree" {
  for _, alike in short_words(5).group_by(word => plain_reading(word)) {
    expect_all_to_agree(Map.of(alike, word => (sample_spellings.keys(:name, word), word)).values())
  }
}

// ## Longer words, from the whole alphabet

// Half of the letters are taken from listed spellings, so that they often meet.
fn random_letters(edit rng: random.Rng) -> Text {
  var letters = ""
  for _ in 0..rng.below(5) {
    group = sample_letters[rng.below(sample_letters.size)]
    letters.add(
      if rng.below(2) == 0 {
        group[rng.below(group.size)]
      } else {
        "{Char(u8('a' + rng.below(26)))}"
      }
    )
  }

  letters
}

test "a longer word agrees with itself under any ending, doubled letter or swap" (seed: Int) {
  var rng = random.new(seed)
  (before, after) = (random_letters(edit rng), random_letters(edit rng))
  expect_all_to_agree(sample_endings.map(ending => before + after + ending))
  expect_all_to_agree([before + after, before + before.last_bytes(1) + after])
  for group in sample_letters {
    swaps = group.filter(letters => not is_overlap(before, letters, after))
    for ending in ["", "eh", "ah"] {
      expect_all_to_agree(swaps.map(letters => "{before}{letters}{after}{ending}"))
    }
  }
}

// ## Other endings

// Some of these end with others, or with the sample's.
const further_endings: List<List<Text>> = [
  ["ov", "ova"],
  ["ev", "eva"],
  ["ski", "skaya"],
  ["enko", "ko"],
  ["vich", "vna"],
  ["ullah", "ula"],
]

// Returns each way to write `word` with one listed swap of letters.
fn swaps_of(word: Str) -> List<Text> {
  var swapped = List<Text>()
  for at in 0..word.size {
    for group in sample_letters {
      for letters in group {
        after = word[at..].strip_prefix(letters) else continue
        if is_overlap(word[..at], letters, after) { continue }
        others = group.filter(other => not is_overlap(word[..at], other, after))
        swapped.extend(others.map(other => word[..at] + other + after))
      }
    }
  }

  swapped
}

test "letters that sound like an ending count as it, whatever other endings are listed" (
  seed: Int,
) {
  var rng = random.new(seed)
  listed = further_endings.filter(_ => rng.below(2) == 0)
  spellings =
    parse_spellings(spellings_file + listed.map(group => "endings: {group.join("=")}\n").join(""))
  for group in listed {
    // Karimcko is Karimc with ko, just as Nadieh is Nadi with eh, and isn't Nada.
    endings = group.flat_map(ending => {
      swaps_of(ending).filter(swapped => swapped == ending or not swapped.ends_with(ending))
    })

    spelled = endings.map(ending => "karim{ending}")
    expect_all_to_agree(spelled, spellings)
    for word in spelled {
      expect not share_a_key(spellings.keys(:name, word), spellings.keys(:name, "karim"))
    }
  }
}

// ## The order of the list

// Lines that the group might add, most of which touch or overlap the sample's.
const further_lines: List<Text> = [
  "letters: ai = ei",
  "letters: s = z",
  "letters: zh = j",
  "letters: ts = tz = ц",
  "letters: sh = ш",
  "letters: ch = tch",
  "letters: s = th",
  "endings: ov = ova = off",
  "endings: i = a",
  "names: Mahamat = Mohamed",
  "names: Rahman = Rehman",
  "names: Mohamedali = Mamadali",
]

// Writes the same list in another order, with parts of some lines repeated.
fn rearranged(file: Str, edit rng: random.Rng) -> Text {
  var lines = List<Text>()
  for line in file.lines() {
    (kind, listed) = line.cut('#').0.cut(':')
    separator = if kind == "ignore" { " " } else { "=" }
    var members = (listed else continue).split_text(separator).list()
    rng.shuffle(edit members)
    lines.push("{kind}: {members.join(separator)}")
    if rng.below(3) == 0 {
      rng.shuffle(edit members)
      lines.push("{kind}: {members.first_items(2).join(separator)}")
    }
  }

  rng.shuffle(edit lines)
  lines.join("\n")
}

// For each key, the names that have it. That decides every match and score among them.
fn sharers(file: Str, names: [Text]) -> List<List<Text>> {
  spellings = parse_spellings(file)
  var by_key = Map<Code, List<Text>>()
  for name in names {
    for key in spellings.keys(:name, name) {
      by_key.get_or_insert(key.code, []).push(if key.is_guess { "{name}?" } else { name })
    }
  }

  by_key.values().sorted()
}

test "no order of the list, and no repeat in it, changes who shares a key" (seed: Int) {
  set_time_limit(120s)
  var rng = random.new(seed)
  file = spellings_file + further_lines.filter(_ => rng.below(3) == 0).join("\n")
  var names: List<Text> = [
    "Maxamed Cali", "Mohamedali", "Mahamatali", "Mamadali", "Abdul Rehman", "Abdirahman", "Iskhak",
    "Ishak", "Diksha", "Disha", "Karimova", "Karimoff", "Leila", "Leyla", "Laila", "Saleh", "Salia",
  ]
  (before, after) = (random_letters(edit rng), random_letters(edit rng))
  for letters in sample_letters.flat_map(group => group) {
    names.extend(["{before}{letters}{after}", "ma{letters}sud", "is{letters}a", "a{letters}ha"])
  }

  expect sharers(rearranged(file, edit rng), names) == sharers(file, names)
}
