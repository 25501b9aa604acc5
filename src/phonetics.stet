// Sounds out one word, under the listed letters, endings and names.
//
// A *sound* is a word with its doubles dropped, and with each group of letters written in one way.
// A word has several if it has a listed ending. A *reading* is what a sound counts as: for a listed
// name that's the *leader*, which stands for its group, and for any other it's the sound itself.
part phonetics_letters

import unicode
import ./doubles { without_doubles }
import ./groups
import ./spelling_list { SpellingList }

// A listed ending, how its letters sound, and the ending that stands for its group.
pub data Ending { letters: Text, sound: Text, leader: Text }

pub type Phonetics {
  letters: Map<Text, Text> = Map(),  // from listed letters to their sound
  longest_letters: Size = 0,         // in bytes
  // from one sound to a shorter one that it counts as
  pub readonly shortenings: Map<Text, Text> = Map(),
  pub readonly endings: List<Ending> = [],      // longest first
  pub readonly names: Map<Text, Text> = Map(),  // from a listed name's sound to its leader
}

pub fn Phonetics.new(list: SpellingList) -> Phonetics {
  var rules = Phonetics { letters: sounds_of_letters(groups.merged(list.letters)) }
  rules.longest_letters = rules.letters.map((letters, _) => letters.size).max() else 0

  // The rest is listed by its sound, which isn't known until all the letters are.
  rules.shortenings = rules.find_shortenings()
  rules.endings = groups.leaders(groups.merged(list.endings))
    .map((letters, leader) => Ending { letters, sound: rules.sound_of(letters), leader })
    .sorted_by(ending => -ending.letters.size)
  name_sounds = list.names.map(line => line.flat_map(name => rules.sound_out(name).all()))
  rules.names = groups.leaders(groups.merged(name_sounds))
  rules
}

// With its c doubled, ch reads as k and then sh. Doubles never count, so ksh has to count as sh, or
// Zaccharia couldn't agree with both Zacharia and Zaksharia.
fn Phonetics.find_shortenings(self) -> Map<Text, Text> {
  var found = Map<Text, Text>()
  for letters, whole in @letters {
    for (at, char) in unicode.char_indices(letters) {
      sound = without_doubles(@replace_letters("{letters[..at]}{char}{letters[at..]}"))
      has_digits = sound.chars.any(part => unicode.is_digit(part))
      if sound.size > whole.size and not has_digits { found[sound] = whole }
    }
  }

  found
}

// ## Readings

pub fn Phonetics.is_name(self, sound: Str) -> Bool { @names.has(sound) }

pub fn Phonetics.reading_of(self, sound: Str) -> Text { @names.get(sound) else sound }

// `all` has each of a word's readings once, and the other two are among them.
pub data Readings { all: List<Text>, by_ending: Text, by_letters: Text }

pub fn Phonetics.readings_of(self, sounds: Sounds) -> Readings {
  claim every sound in sounds.by_endings { result.all.has(@reading_of(sound)) }
  claim result.all.has(@reading_of(sounds.by_letters))

  var all = List<Text>()
  for sound in sounds.by_endings { all.push_unique(@reading_of(sound)) }

  own = @reading_of(sounds.by_letters)
  by_ending = all.first() else own

  // Where an ending already gives the letters' own reading, the endings' last one takes its place.
  by_letters = if all.has(own) { all[all.size - 1] } else { own }
  all.push_unique(own)
  Readings { all, by_ending, by_letters }
}

// ## Sounds

// A word is sounded out with each of its endings replaced, and also as letters alone, so that
// neither undoes the other. One sound wouldn't do: Nadieh is both Nadia and Nadih, but Nadia isn't
// Nada. `by_endings` has those that are written, longest first, and then those that only sound so.
pub data Sounds { by_endings: List<Text>, by_letters: Text }

pub fn Sounds.all(self) -> List<Text> { @by_endings + [@by_letters] }

pub fn Phonetics.sound_out(self, word: Str) -> Sounds {
  claim every ending in @endings {
    if word.strip_suffix(ending.letters) is some(stem) {
      result.by_endings.has(@sound_with(stem, ending))
    }
  }

  by_letters = @sound_of(word)
  var by_endings = List<Text>()
  for at, ending in @endings {
    invariant every earlier in @endings[..at] {
      if word.strip_suffix(earlier.letters) is some(stem) {
        by_endings.has(@sound_with(stem, earlier))
      }
    }

    stem = word.strip_suffix(ending.letters) else continue
    by_endings.push(@sound_with(stem, ending))

    // The stem may end with the ending's first letter, since Andreh is also Andre-eh.
    by_endings.push(@sound_of("{stem}{ending.letters.char_list()[0]}{ending.leader}"))
  }

  // Salih only sounds as if it had an ending. It's counted with Saleh and Salah, so that a seeker's
  // candidates weigh the same in all three spellings.
  for ending in @endings {
    stem = by_letters.strip_suffix(ending.sound) else continue
    if not @has_written(word, ending) { by_endings.push(@shorten(stem + @sound_of(ending.leader))) }
  }

  Sounds { by_endings, by_letters }
}

// Whether `word` has this ending as it's listed, or one of its group that sounds the same. The
// letters show where the stem ends, which the sound can't: Nadieh sounds as if its stem were Nad.
fn Phonetics.has_written(self, word: Str, ending: Ending) -> Bool {
  @endings.any(other => {
    other.leader == ending.leader and other.sound == ending.sound and word.ends_with(other.letters)
  })
}

// How `stem` sounds with the ending that stands for this one's group.
pub fn Phonetics.sound_with(self, stem: Str, ending: Ending) -> Text {
  @sound_of(stem + ending.leader)
}

pub fn Phonetics.sound_of(self, word: Str) -> Text {
  @shorten(@replace_letters(without_doubles(word)))
}

// Goes through the word once, replacing the longest listed letters that begin at each point.
fn Phonetics.replace_letters(self, word: Str) -> Text {
  var sound = "", rest = word
  while not rest.is_empty() {
    (size, replacement) = @leading_sound(rest)
    sound.add(replacement)
    rest = rest[size..]
  }

  sound
}

// Returns how many bytes make up the first sound of `text`, and how the group writes that sound.
fn Phonetics.leading_sound(self, text: Str) -> (Size, Text) {
  for size in reverse 1..=min(@longest_letters, text.size) {
    letters = text.first_bytes(size)
    if @letters.get(letters) is some(sound) { return (letters.size, sound) }
  }

  (char, size) = text.decode_char(0) else panic("the text isn't empty")
  (size, "{char}")
}

pub fn Phonetics.shorten(self, sound: Str) -> Text {
  var short = without_doubles(sound)
  loop {
    size = short.size
    for long, shorter in @shortenings {
      if short.contains(long) { short = without_doubles(short.replace(long, shorter)) }
    }

    if short.size == size { return short }
  }
}
