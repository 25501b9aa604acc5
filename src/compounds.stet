// Runs words together, and guesses at the words that one word was run together from. Both give the
// same reading, so Muhammad Ali, Maxamed Cali and Mehmetali have one between them.
import ./name_finder { NameFinder }
import ./phonetics { Phonetics, Readings, Sounds }

// Guesses stop once a run of words has this many readings, so that a search fits its allowance.
pub const max_readings_with_guesses = 12

// Each name with several readings multiplies the ways to join a run. With the sample it has up to
// three, so two such names make 9 ways, but three would make 27 and six 729, each of them a key.
const max_mixed_names = 2

// Some neighbouring words, read as one word. A run is copied into each longer one's list of names,
// so its readings are shared.
pub data Run { letters: Text, readings: Frozen<Readings>, guesses: List<Text>, is_ignored: Bool }

pub type Compounds {
  finder: NameFinder,
  // from the reading of some parts, to the leaders of the listed names that they make
  names_made: Map<Text, List<Text>> = Map(),
}

pub fn Compounds.new(phonetics: Phonetics) -> Compounds {
  var compounds = Compounds { finder: finder_for(phonetics) }

  // A listed name may itself be made of others, as Abdulrahman is if Rahman is listed.
  for sound, leader in phonetics.names {
    for parts in compounds.guesses_for(sound, phonetics) {
      compounds.names_made.get_or_insert(parts, []).push_unique(leader)
    }
  }

  compounds
}

fn finder_for(phonetics: Phonetics) -> NameFinder {
  var finder = NameFinder()
  for sound, leader in phonetics.names {
    finder.add(sound, leader, phonetics.shortenings)

    // Fatimah is Fatima inside a word too.
    for own in phonetics.endings {
      stem = sound.strip_suffix(own.sound) else continue
      for other in phonetics.endings.filter(ending => ending.leader == own.leader) {
        finder.add(phonetics.shorten(stem + other.sound), leader, phonetics.shortenings)
      }
    }
  }

  finder
}

// ## Running words together

// Returns the readings of the one word that `names` make. Maxamed Cali isn't Mohamedali once its
// letters are run together, but joining a reading of each name gives them one in common.
pub fn Compounds.join(self, names: [Run], phonetics: Phonetics) -> List<Text> {
  claim if names.size <= 1 { result.is_empty() }

  if names.size <= 1 { return [] }
  var readings = @join_in_each_way(names, phonetics)

  // Nur al Din may also be written Nurdin.
  telling = names.filter(name => not name.is_ignored)
  if 0 < telling.size < names.size { readings.append(@join_in_each_way(telling, phonetics)) }
  readings
}

fn Compounds.join_in_each_way(self, names: [Run], phonetics: Phonetics) -> List<Text> {
  written = way_as_written(names, phonetics)
  var ways = ways_to_read(names)
  ways.push_unique(written.map(sound => sound[..]))
  ways.flat_map(way => @join_in_one_way(way, phonetics))
}

// A *way* has one reading of each name. Any of them may be the one that a name shares, since Rabieh
// is Rabia by its ending and Rabih by its letters. If there would be too many ways, this only reads
// all the names by their endings, and all by their letters.
fn ways_to_read(names: [Run]) -> List<List<Str>> {
  from names

  if names.count(name => name.readings.all.size > 1) > max_mixed_names {
    return [
      names.map(name => name.readings.by_ending[..]),
      names.map(name => name.readings.by_letters[..]),
    ]
  }

  var ways: List<List<Str>> = [[]]
  for name in names {
    ways = ways.flat_map(start => name.readings.all.map(reading => start + [reading[..]]))
  }

  ways
}

// Takes each listed name as listed, and runs the letters of the others together, since Isaac Huda
// has a ch once it's one word.
fn way_as_written(names: [Run], phonetics: Phonetics) -> List<Text> {
  var way = List<Text>(), letters = ""
  for name in names {
    if name.readings.all.first_where(reading => phonetics.is_name(reading)) is some(listed) {
      if not letters.is_empty() { way.push(phonetics.sound_of(replace(edit letters, ""))) }
      way.push(listed)
    } else {
      letters.add(name.letters)
    }
  }

  if not letters.is_empty() { way.push(phonetics.sound_of(letters)) }
  way
}

fn Compounds.join_in_one_way(self, way: [Str], phonetics: Phonetics) -> List<Text> {
  // Each listed name is a part by itself, and all that's between two of them is one part.
  parts = way.chunks_by(reading => phonetics.is_name(reading)).flat_map(alike => {
    if phonetics.is_name(alike[0]) {
      alike.map(name => "{name}")
    } else {
      [phonetics.shorten(alike.join(""))]
    }
  })

  if parts.size == 1 { return [phonetics.reading_of(parts[0])] }
  joined = @finder.rewrite_parts(parts)
  (@names_made.get(joined) else []) + [joined]
}

// ## Taking a word apart

// Returns the readings that a word would have if it were other words, run together. The likeliest
// for each of its sounds come first, and then the others by its letters.
pub fn Compounds.split(self, sounds: Sounds, phonetics: Phonetics) -> List<Text> {
  in_turn = Set.of([sounds.by_letters] + sounds.by_endings.reversed()).keys()
  by_sound = in_turn.map(sound => @guesses_for(sound, phonetics))
  Set.of(by_sound.filter_map(guesses => guesses.first()) + by_sound.flatten()).keys()
}

// A listed name needs no guess to say that it's itself.
fn Compounds.guesses_for(self, sound: Str, phonetics: Phonetics) -> List<Text> {
  guesses = @finder.rewrite_word(sound, max_readings_with_guesses)
  itself = @finder.rewrite_parts([phonetics.names.get(sound) else return guesses])
  guesses.filter(guess => guess != itself)
}
