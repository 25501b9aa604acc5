// The group's spelling equivalences, which give the same key to spellings of the same name.
part spellings_proofs

import ./codes { Code }
import ./compounds { Compounds }
import ./doubles { without_doubles }
import ./people
import ./phonetics { Ending, Phonetics }
import ./spelling_list { SpellingList, words_of_phrase }
import ./words

const longest_run = people.max_words  // so that any words of a detail can count as one name
const longest_guessed_run = 2         // Abu Lhassan is Abul Hassan, cut in another place.
const max_mixed_names = 2
const max_keys_with_guesses = 12  // for one run of words, so that a search fits its allowance

pub type Spellings {
  phonetics: Phonetics,
  compounds: Compounds = Compounds(),
  // from a compound's key, to the names that it makes
  compound_names: Map<Text, List<Text>> = Map(),
  ignored: Set<Text> = Set(),
  unknowns: Set<List<Text>> = Set(),  // the words of each way to say that a detail isn't known
}

// The order of the list's lines, and of their members, makes no difference.
pub fn Spellings.new(list: SpellingList) -> Spellings {
  var spellings = Spellings {
    phonetics: Phonetics(list),
    ignored: list.ignored,
    unknowns: list.unknowns,
  }

  spellings.add_compounds()
  spellings
}

fn Spellings.add_compounds(edit self) {
  for sound, leader in @phonetics.names {
    @compounds.add(sound, leader, @phonetics.shortenings)

    // Fatimah is Fatima inside a word too.
    for own in @phonetics.endings {
      stem = sound.strip_suffix(own.sound) else continue
      for other in @phonetics.endings.filter(ending => ending.leader == own.leader) {
        @compounds.add(@phonetics.shorten(stem + other.sound), leader, @phonetics.shortenings)
      }
    }
  }

  // A listed name may itself be made of others, as Abdulrahman is if Rahman is listed.
  for sound, leader in @phonetics.names {
    for key in @split(sound) { @compound_names.get_or_insert(key, []).push_unique(leader) }
  }
}

// Whether `text` is, word for word, a listed way to say that a detail isn't known.
pub fn Spellings.means_unknown(self, text: Str) -> Bool { @unknowns.has(words_of_phrase(text)) }

// Some neighbouring words of a text, from `start` up to but not including `end`.
data Span { start: Size, end: Size }

// One way to read some words. It's a guess if it cuts a word up where no space was written.
pub data Key { code: Code, is_guess: Bool = false }

// Returns each key of `text` once. Two texts agree if they have a key in common that isn't a guess
// for both. So Nurahmad agrees with Nur Ahmed, but Alim doesn't with Kalim, though Ali is Cali.
pub fn Spellings.keys(self, text: Str) -> List<Key> {
  // A guess is only dropped where the text has the same key for certain, so that nobody is counted
  // twice for it.
  claim every key in @keys_in(words.split(text)) {
    result.has(key) or result.has(Key { code: key.code })
  }

  claim every key in result { not (key.is_guess and result.has(Key { code: key.code })) }

  keys = @keys_in(words.split(text))
  keys.filter(key => not (key.is_guess and keys.has(Key { code: key.code })))
}

fn Spellings.keys_in(self, all_words: [Text]) -> List<Key> {
  claim @runs_of(all_words) returns _
  claim every span: Span {
    if @counts(all_words, span) { @keys_for(span, @runs_of(all_words)) returns _ }
  }

  claim every span: Span {
    if @counts(all_words, span) {
      every key in @keys_for(span, @runs_of(all_words)) { result.has(key) }
    }
  }

  claim every key in result {
    any span: Span {
      @counts(all_words, span) and @keys_for(span, @runs_of(all_words)).has(key)
    }
  }

  runs = @runs_of(all_words)
  keys = spans_of(all_words.size)
    // Abd al Rahman isn't Abd al Karim.
    .filter(
      span => span.end - span.start == all_words.size or not @ignored.has(all_words[span.end - 1])
    )
    .flat_map(span => @keys_for(span, runs))
  without_repeats(keys)
}

fn without_repeats(keys: [Key]) -> List<Key> {
  claim every key: Key { result.has(key) == keys.has(key) }

  Set.of(keys).keys()
}

// Some neighbouring words, with their keys as one word.
data Run { letters: Text, keys: List<Text>, guesses: List<Text>, is_ignored: Bool }

fn Spellings.run_of(self, run: [Text]) -> Run {
  letters = run_together(run)
  sounds = @phonetics.sound_out(letters)
  Run {
    letters,
    keys: @phonetics.readings_of(sounds),
    guesses: if run.size <= longest_guessed_run { @guesses_for(sounds) } else { [] },
    is_ignored: run.size == 1 and @ignored.has(run[0]),
  }
}

// Returns the keys that a word would have if it were other words, run together. The likeliest for
// each of its sounds come first, and then the others by its letters.
fn Spellings.guesses_for(self, sounds: [Text]) -> List<Text> {
  splits = Set.of(sounds.reversed()).keys().map(sound => @split(sound))
  Set.of(splits.filter_map(keys => keys.first()) + splits.flatten()).keys()
}

// A listed name needs no guess to say that it's itself.
fn Spellings.split(self, sound: Str) -> List<Text> {
  keys = @compounds.split(sound, max_keys_with_guesses)
  itself = @compounds.join([@phonetics.names.get(sound) else return keys])
  keys.filter(key => key != itself)
}

fn Spellings.runs_of(self, all_words: [Text]) -> Map<Span, Run> {
  claim every span: Span {
    if is_run(all_words.size, span) {
      result.get(span) == some(@run_of(all_words[span.start..span.end]))
    }
  }

  Map.of(spans_of(all_words.size), span => (span, @run_of(all_words[span.start..span.end])))
}

fn Spellings.keys_for(self, span: Span, runs: Map<Span, Run>) -> List<Key> {
  claim runs.get(span) is some(own)
    and result == @keys_from(
      own,
      @names_between(runs, span.start, span.end, 6),
      @names_between(runs, span.start, span.end, 1),
    )

  @keys_from(run_at(runs, span), @names_in(span, runs, longest_run), @names_in(span, runs, 1))
}

// Returns all of a run's keys, given its names and its words.
fn Spellings.keys_from(self, own: Run, names: [Run], apart: [Run]) -> List<Key> {
  claim every text in own.keys { result.has(Key { code: codes.of(text) }) }

  var keys = Set.of(own.keys + @joined_keys(names))
  if apart.size > names.size { keys.extend(@joined_keys(apart)) }
  guesses = own.guesses.first_items(max(max_keys_with_guesses - keys.size, 0))
  keys.map(text => Key { code: codes.of(text) })
    + guesses.map(text => Key { code: codes.of(text), is_guess: true })
}

// The whole text counts as one word, and so does each run in it, since Abdul Rahman may also be
// written Abdulrahman.
fn spans_of(word_count: Size) -> List<Span> {
  claim every span: Span { result.has(span) == is_run(word_count, span) }

  var spans: List<Span> = [Span { start: 0, end: word_count }]
  for size in reverse 1..longest_run + 1 {
    for start in 0..word_count - size + 1 {
      invariant every span in spans { is_run(word_count, span) }
      invariant every span: Span {
        if is_run(word_count, span)
            and (span.end - span.start > size
              or (span.end - span.start == size and span.start < start)) {
          spans.has(span)
        }
      }

      spans.push_unique(Span { start, end: start + size })
    }
  }

  spans
}

type NameSize = Int where 1 <= it <= longest_run  // in words

// Returns each word of a span, but takes a listed name of up to `longest` words as one.
fn Spellings.names_in(self, span: Span, runs: Map<Span, Run>, longest: NameSize) -> List<Run> {
  claim result == @names_between(runs, span.start, span.end, longest)

  var names = List<Run>(), start = span.start
  while start < span.end {
    invariant names + @names_between(runs, start, span.end, longest)
      == @names_between(runs, span.start, span.end, longest)

    var end = min(start + longest, span.end)
    while end > start + 1 and not @phonetics.names.has(run_at(runs, Span { start, end }).keys[0]) {
      invariant @name_end(runs, start, end)
        == @name_end(runs, start, min(start + longest, span.end))

      end -= 1
    }

    names.push(run_at(runs, Span { start, end }))
    start = end
  }

  names
}

fn run_at(runs: Map<Span, Run>, span: Span) -> read Run {
  runs.get(span) else panic("every run has keys")
}

// Maxamed Cali isn't Mohamedali once it's run together, but joining a key of each name gives them
// one in common. Any of a name's keys may be the one that it shares, as Rabieh does its first with
// Rabia and its last with Rabih.
fn Spellings.joined_keys(self, names: [Run]) -> List<Text> {
  claim if names.size <= 1 { result.is_empty() }

  if names.size <= 1 { return [] }
  var keys = @join(names)

  // Nur al Din may also be written Nurdin.
  telling = names.filter(name => not name.is_ignored)
  if 0 < telling.size < names.size { keys.append(@join(telling)) }
  keys
}

fn Spellings.join(self, names: [Run]) -> List<Text> {
  written = @as_written(names)
  var ways = ways_to_join(names)
  ways.push_unique(written.map(sound => sound[..]))
  ways.flat_map(way => @keys_of_way(way))
}

// Takes each listed name as listed, and runs the letters of the others together, since Isaac Huda
// has a ch once it's one word.
fn Spellings.as_written(self, names: [Run]) -> List<Text> {
  var way = List<Text>(), letters = ""
  for name in names {
    if name.keys.first_where(key => @phonetics.names.has(key)) is some(listed) {
      if not letters.is_empty() { way.push(@phonetics.sound_of(replace(edit letters, ""))) }
      way.push(listed)
    } else {
      letters.add(name.letters)
    }
  }

  if not letters.is_empty() { way.push(@phonetics.sound_of(letters)) }
  way
}

// Six words could be joined in hundreds of ways. If there are too many, this only joins them all by
// their endings, and all by their letters.
fn ways_to_join(names: [Run]) -> List<List<Str>> {
  from names

  if names.count(name => name.keys.size > 1) > max_mixed_names {
    return [
      names.map(name => name.keys[0][..]),
      names.map(name => name.keys[name.keys.size - 1][..]),
    ]
  }

  var ways: List<List<Str>> = [[]]
  for name in names {
    ways = ways.flat_map(start => name.keys.map(key => start + [key[..]]))
  }

  ways
}

// `way` has the sounds of some names, with each listed one as its group's.
fn Spellings.keys_of_way(self, way: [Str]) -> List<Text> {
  parts = way
    .chunks_by(key => @phonetics.names.has(key))
    .flat_map(alike => if @phonetics.names.has(alike[0]) {
      alike.map(key => "{key}")
    } else {
      [@phonetics.shorten(alike.join(""))]
    })

  if parts.size == 1 { return [@phonetics.reading_of(parts[0])] }
  key = @compounds.join(parts)
  (@compound_names.get(key) else []) + [key]
}

fn run_together(run: [Text]) -> Text { without_doubles(run.join("")) }
