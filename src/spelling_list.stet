// Reads the group's list of spellings, which has the form of spellings.txt.
import ./doubles { without_doubles }
import ./words

// Each of the first three has the members of every line of that kind, in the order of the file.
pub data SpellingList {
  letters: List<List<Text>> = [],
  endings: List<List<Text>> = [],
  names: List<List<Text>> = [],
  ignored: Set<Text> = Set(),
  unknowns: Set<List<Text>> = Set(),  // the words of each way to say that a detail isn't known
}

pub data BadLine { number: Int }

pub fn parse(file: Str) -> SpellingList fails BadLine {
  var list = SpellingList {}
  for index, line in file.trim_prefix("\u{feff}").lines() {
    (content, _comment) = line.cut('#')
    if content.is_blank() { continue }

    bad_line = BadLine { number: index + 1 }
    (kind, rest) = content.cut(':')
    listed = rest else fail bad_line
    match kind.trim() {
      "letters" => list.letters.push(parse_equivalents(listed) else fail bad_line)
      "endings" => list.endings.push(parse_equivalents(listed) else fail bad_line)
      "names" => list.names.push(parse_equivalents(listed) else fail bad_line)
      "ignore" => list.ignored.extend(words.split(listed))
      "unknown" => list.unknowns.extend(parse_phrases(listed) else fail bad_line)
      else => fail bad_line
    }
  }

  list
}

// Reads two or more spellings with = between them, and takes each as one word.
fn parse_equivalents(listed: Str) -> List<Text>? {
  members = listed.split('=').map(member => without_doubles(words.split(member).join("")))
  if members.size < 2 or members.has("") { none } else { members }
}

// Reads one or more phrases with = between them, and returns the words of each.
fn parse_phrases(listed: Str) -> List<List<Text>>? {
  phrases = listed.split('=').map(member => words_of_phrase(member))
  if phrases.any(phrase => phrase.is_empty()) { none } else { phrases }
}

// Some keyboards have ´ where the apostrophe would be, and it would cut "don´t" in two.
pub fn words_of_phrase(text: Str) -> List<Text> { words.split(text.replace("´", "'")) }
