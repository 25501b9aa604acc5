// The group's spelling equivalences, which give the same key to spellings of the same name.
import unicode
import ./people
import ./words

const longest_run = people.max_words  // so that any words of a detail can count as one name
const max_mixed_names = 2

// Maps each member of a group to the one that stands for the group.
type Groups { leaders: Map<Text, Text> = Map() }

// Groups that share a member become one.
fn Groups.add(edit self, members: [Text]) {
  leader = members[0]
  absorbed = Set.of(members.filter_map(member => @leaders.get(member)))
  if not absorbed.is_empty() {
    for member in @leaders.keys() {
      if absorbed.has(@leader_of(member)) { @leaders[member] = leader }
    }
  }

  for member in members { @leaders[member] = leader }
}

fn Groups.leader_of(self, member: Str) -> Text { @leaders.get(member) else member }

// A listed ending, how its letters sound, and the ending that stands for its group.
data Ending { letters: Text, sound: Text, leader: Text }

pub type Spellings {
  letters: Groups = Groups {},
  longest_letters: Size = 0,             // in bytes
  shortenings: Map<Text, Text> = Map(),  // from one sound to a shorter one that it counts as
  endings: List<Ending> = [],            // longest first
  names: Groups = Groups {},
  ignored: Set<Text> = Set(),
}

pub data BadLine { number: Int }

// Reads a file in the form of spellings.txt. The order of its lines doesn't matter.
pub fn parse(file: Str) -> Spellings fails BadLine {
  var spellings = Spellings {}, endings = Groups {}, name_groups = List<List<Text>>()
  for index, line in file.trim_prefix("\u{feff}").lines() {
    (content, _comment) = line.cut('#')
    if content.is_blank() { continue }

    bad_line = BadLine { number: index + 1 }
    (kind, rest) = content.cut(':')
    listed = rest else fail bad_line
    if kind.trim() == "ignore" {
      spellings.ignored.extend(words.split(listed))
      continue
    }

    members = listed.split('=').map(member => run_together(words.split(member)))
    if members.size < 2 or members.has("") { fail bad_line }
    match kind.trim() {
      "letters" => spellings.add_letters(members)
      "endings" => endings.add(members)
      "names" => name_groups.push(members)
      else => fail bad_line
    }
  }

  // The rest is listed by its sound, which isn't known until all the letters are.
  spellings.shortenings = spellings.find_shortenings()
  spellings.endings = endings.leaders
    .map((letters, leader) => Ending { letters, sound: spellings.sound_of(letters), leader })
    .sorted_by(ending => -ending.letters.size)
  for group in name_groups {
    spellings.names.add(group.flat_map(name => spellings.sounds_of(name)))
  }

  spellings
}

fn Spellings.add_letters(edit self, members: [Text]) {
  for member in members { @longest_letters = max(@longest_letters, member.size) }
  @letters.add(members)
}

// With its p doubled, ph reads as p and then f. Doubles never count, so pf has to count as f, or
// Sapphira couldn't agree with both Saphira and Sapfira.
fn Spellings.find_shortenings(self) -> Map<Text, Text> {
  var found = Map<Text, Text>()
  for letters, leader in @letters.leaders {
    for (at, char) in unicode.char_indices(letters) {
      sound = without_doubles(@replace_letters("{letters[..at]}{char}{letters[at..]}"))
      has_digits = sound.chars.any(part => unicode.is_digit(part))
      if sound.size > leader.size and not has_digits { found[sound] = leader }
    }
  }

  found
}

// Some neighbouring words of a text, from `start` up to but not including `end`.
pub data Span { start: Size = 0, end: Size = 0 }

pub fn Span.is_part_of(self, longer: Span) -> Bool {
  self != longer and longer.start <= @start and @end <= longer.end
}

pub data Reading { span: Span, key: Text }

// Returns the keys of `text` span by span, longest first. Two texts agree if they have a key in
// common.
pub fn Spellings.readings(self, text: Str) -> List<Reading> {
  all_words = words.split(text)
  spans = spans_of(all_words.size)
  span_keys = Map.of(spans, span => (span, @keys_of(all_words[span.start..span.end])))
  var readings = List<Reading>()
  for span, keys in span_keys {
    // Abd al Rahman isn't Abd al Karim.
    if span != spans[0] and @ignored.has(all_words[span.end - 1]) { continue }
    for key in keys { readings.push(Reading { span, key }) }

    if span.end - span.start > 1 {
      for key in @joined_keys(@names_in(span, span_keys)) {
        if not keys.has(key) { readings.push(Reading { span, key }) }
      }
    }
  }

  readings
}

// The whole text comes first. It counts as one word, and so does each run in it, since Abdul
// Rahman may also be written Abdulrahman.
fn spans_of(word_count: Size) -> List<Span> {
  var spans: List<Span> = [Span { start: 0, end: word_count }]
  for size in reverse 1..=longest_run {
    for end in size..=word_count { spans.push_unique(Span { start: end - size, end }) }
  }

  spans
}

// Returns the keys of each word of a span, but takes a listed name of several words as one.
fn Spellings.names_in(self, span: Span, span_keys: Map<Span, List<Text>>) -> List<List<Text>> {
  var names = List<List<Text>>(), start = span.start
  while start < span.end {
    for end in reverse start + 1..=min(start + longest_run, span.end) {
      keys = span_keys.get(Span { start, end }) else panic("every run has keys")
      if end == start + 1 or @names.leaders.has(keys[0]) {
        names.push(keys)
        start = end
        break
      }
    }
  }

  names
}

// Maxamed Cali and Muhammad Ali differ once they're run together, so each would look as rare as the
// few who chose it. Joining a key of each name gives them one in common. Any of a name's keys may
// be the one that it shares, as Rabieh does its first with Rabia and its last with Rabih.
fn Spellings.joined_keys(self, names: [List<Text>]) -> List<Text> {
  var keys = List<Text>()
  for joined in ways_to_join(names) { keys.push_unique(@names.leader_of(@shorten(joined))) }

  keys
}

// Six words could be joined in hundreds of ways. If there are too many, this only joins them all by
// their endings, and all by their letters.
fn ways_to_join(names: [List<Text>]) -> List<Text> {
  if names.count(keys => keys.size > 1) > max_mixed_names {
    return [names.map(keys => keys[0]).join(""), names.map(keys => keys[keys.size - 1]).join("")]
  }

  var ways: List<Text> = [""]
  for keys in names { ways = ways.flat_map(start => keys.map(key => start + key)) }

  ways
}

fn Spellings.keys_of(self, run: [Text]) -> List<Text> {
  var keys = List<Text>()
  for sound in @sounds_of(run_together(run)) { keys.push_unique(@names.leader_of(sound)) }

  keys
}

// Reads a word with its ending replaced, and then as letters alone, so that neither undoes the
// other. One sound wouldn't do: Nadieh is both Nadia and Nadih, but Nadia isn't Nada.
fn Spellings.sounds_of(self, word: Str) -> List<Text> {
  by_letters = @sound_of(word)
  var sounds = List<Text>()
  for ending in @endings {
    stem = word.strip_suffix(ending.letters) else continue
    sounds.push(@sound_of(stem + ending.leader))

    // The stem may end with the ending's first letter, since Andreh is also Andre-eh.
    sounds.push(@sound_of("{stem}{ending.letters.char_list()[0]}{ending.leader}"))
  }

  // Salih only sounds as if it had an ending. It's counted with Saleh and Salah, so that a seeker's
  // candidates weigh the same in all three spellings.
  if sounds.is_empty() {
    for ending in @endings {
      stem = by_letters.strip_suffix(ending.sound) else continue
      sounds.push(@shorten(stem + @sound_of(ending.leader)))
    }
  }

  sounds.push(by_letters)
  sounds
}

fn Spellings.sound_of(self, word: Str) -> Text { @shorten(@replace_letters(without_doubles(word))) }

// Goes through the word once, replacing the longest listed letters that begin at each point.
fn Spellings.replace_letters(self, word: Str) -> Text {
  var sound = "", rest = word
  while not rest.is_empty() {
    (size, replacement) = @leading_sound(rest)
    sound.add(replacement)
    rest = rest[size..]
  }

  sound
}

// Returns how many bytes make up the first sound of `text`, and how the group writes that sound.
fn Spellings.leading_sound(self, text: Str) -> (Size, Text) {
  for size in reverse 1..=min(@longest_letters, text.size) {
    letters = text.first_bytes(size)
    if @letters.leaders.get(letters) is some(leader) { return (letters.size, leader) }
  }

  (char, size) = text.decode_char(0) else panic("the text isn't empty")
  (size, "{char}")
}

fn Spellings.shorten(self, sound: Str) -> Text {
  var short = without_doubles(sound)
  loop {
    size = short.size
    for long, shorter in @shortenings {
      if short.contains(long) { short = without_doubles(short.replace(long, shorter)) }
    }

    if short.size == size { return short }
  }
}

fn run_together(run: [Text]) -> Text { without_doubles(run.join("")) }

// Digits are left alone, since Block 11 isn't Block 1.
fn without_doubles(sound: Str) -> Text {
  var single = "", previous: Char? = none
  for char in sound.chars {
    if previous != char or unicode.is_digit(char) { single.push_char(char) }
    previous = char
  }

  single
}
