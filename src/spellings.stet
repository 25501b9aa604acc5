// The group's spelling equivalences, which give the same key to spellings of the same name.
import unicode
import ./words

const end_mark = "$"   // This follows a word, so that an ending can be treated as letters.
const longest_run = 3  // in words

// Maps each member of a group to the one that stands for the group.
type Groups { leaders: Map<Text, Text> = Map() }

// Groups that share a member become one.
fn Groups.add(edit self, members: [Text]) {
  leader = members[0]
  absorbed = Set.of(members.filter_map(member => @leaders.get(member)))
  if not absorbed.is_empty() {
    for member in @leaders.keys() {
      if absorbed.has(@leader_of(member)) { @leaders[member] = leader }
    }
  }

  for member in members { @leaders[member] = leader }
}

fn Groups.leader_of(self, member: Str) -> Text { @leaders.get(member) else member }

pub type Spellings {
  letters: Groups = Groups {},
  longest_letters: Size = 0,  // in bytes
  names: Groups = Groups {},
  ignored: Set<Text> = Set(),
}

pub data BadLine { number: Int }

// Reads a file in the form of spellings.txt. The order of its lines doesn't matter.
pub fn parse(file: Str) -> Spellings fails BadLine {
  var spellings = Spellings {}, name_groups = List<List<Text>>()
  for index, line in file.trim_prefix("\u{feff}").lines() {
    (content, _comment) = line.cut('#')
    if content.is_blank() { continue }

    bad_line = BadLine { number: index + 1 }
    (kind, rest) = content.cut(':')
    listed = rest else fail bad_line
    if kind.trim() == "ignore" {
      spellings.ignored.extend(words.split(listed))
      continue
    }

    members = listed.split('=').map(member => words.split(member).join(""))
    if members.size < 2 or members.has("") { fail bad_line }
    match kind.trim() {
      "letters" => spellings.add_letters(members)
      "endings" => spellings.add_letters(members.map(member => member + end_mark))
      "names" => name_groups.push(members)
      else => fail bad_line
    }
  }

  // Names are listed by their sound, which isn't known until all the letters are.
  for group in name_groups {
    spellings.names.add(group.map(name => spellings.sound_of(name)))
  }

  spellings
}

fn Spellings.add_letters(edit self, members: [Text]) {
  for member in members { @longest_letters = max(@longest_letters, member.size) }
  @letters.add(members)
}

// Returns a key for all the words of `text` run together, and one for each run of up to three,
// since Abdul Rahman may also be written Abdulrahman. Two texts agree if they have a key in common.
pub fn Spellings.keys(self, text: Str) -> List<Text> {
  all_words = words.split(text)
  var keys: List<Text> = [@key_of(all_words.join(""))]
  for last, word in all_words {
    if @ignored.has(word) { continue }  // Abd al Rahman isn't Abd al Karim.
    for first in max(last + 1 - longest_run, 0)..=last {
      keys.push_unique(@key_of(all_words[first..last + 1].join("")))
    }
  }

  keys
}

fn Spellings.key_of(self, word: Str) -> Text { @names.leader_of(@sound_of(word)) }

// Goes through the word once, replacing the longest listed letters that begin at each point.
fn Spellings.sound_of(self, word: Str) -> Text {
  marked = word + end_mark
  var sound = "", rest = marked[..]
  while not rest.is_empty() {
    (size, replacement) = @leading_sound(rest)
    sound.add(replacement)
    rest = rest[size..]
  }

  without_doubles(sound.trim_suffix(end_mark))
}

// Returns how many bytes make up the first sound of `text`, and how the group writes that sound.
fn Spellings.leading_sound(self, text: Str) -> (Size, Text) {
  for size in reverse 1..=min(@longest_letters, text.size) {
    letters = text.first_bytes(size)
    if @letters.leaders.get(letters) is some(leader) { return (letters.size, leader) }
  }

  (char, size) = text.decode_char(0) else panic("the text isn't empty")
  (size, "{char}")
}

// Digits are left alone, since Block 11 isn't Block 1.
fn without_doubles(sound: Str) -> Text {
  var single = "", previous: Char? = none
  for char in sound.chars {
    if previous != char or unicode.is_digit(char) { single.push_char(char) }
    previous = char
  }

  single
}
