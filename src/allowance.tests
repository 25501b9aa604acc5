import ./helpers { in_every_detail, profile }

fn count_for(caller: Str, sought: Str, limit: HourlyLimit = 120) -> Int {
  count_of(profile(caller).person, profile(sought).person, limit)
}

test "three words of ten letters count as one in any script, whatever the note" {
  word = each(
    "Maxamedieh",
    "ÉéÉéÉéÉéÉé",
    "Олександра",
    "한글한글한글한글한글",
    "सीता".repeat(2),
    "𐌰𐌱".repeat(5),
  )
  ordinary = "{in_every_detail("{word} {word} {word}")}; note={"x ".repeat(2_000)}"
  expect count_for(ordinary, ordinary) == 1
}

test "a long name or two among short details still count as one" {
  long = "name=Abdul Karim al Masri; family=Yusuf; father=Abd al Rahman; home=Kakuma camp"
  expect count_for(long, "name=Abdul Karim al Masri; family=Yusuf; mother=Fatima Zahra") == 1
  expect count_for("name=Amina; family=Yusuf", "name=Abd al Rahman al Masri") == 1
}

test "more words count as more, on either side, but never as more than the limit" {
  descriptions = List.filled_by(6, extra => in_every_detail("Nur{"-Nur".repeat(extra)}"))
  expect descriptions.map(both => count_for(both, both)) == [1, 1, 1, 4, 8, 16]

  largest = descriptions[5]
  expect (count_for(largest, "name=Nur"), count_for("name=Nur", largest)) == (9, 9)
  expect count_for(largest, largest, 3) == 3
}

// Of words that aren't run together, these make the most keys: words with an ending, listed names
// and ignored words.
type Word = beh | deh | feh | saleh | rabieh | cali | al
type Words = List<Word> where 1 <= it.size <= 6

// A key takes about 40 bytes with its place in the index, and the notes take 8 KB.
test "a search has at most 400 keys for each that it counts as" (name: Words, others: [Words?; 4]) {
  var description = "name={name.map(word => word.name).join(" ")}"
  for index, given in others {
    wording = (given else continue).map(word => word.name).join(" ")
    description.add("; {Detail.all[index + 1].name}={wording}")
  }

  expect 2 * profile(description).keys.size <= 400 * count_for(description, description)
}

// Listed names overlap in these, so each is read in as many ways as a word may be. No words make
// more keys.
type Compound = aminalielena | aminaliyusufeh | saminalibaminaliyusufeh | maxamed | al
type Compounds = List<Compound> where 1 <= it.size <= 6

test "run-together words take at most 650 keys for each search that they count as" (
  wording: Compounds,
) {
  description = in_every_detail(wording.map(word => word.name).join(" "))
  expect 2 * profile(description).keys.size <= 650 * count_for(description, description)
}
