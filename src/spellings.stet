// Turns a detail's words into the keys by which it's compared, so that spellings of the same name
// have one in common. Each span of words is sounded out by `phonetics` and joined by `compounds`.
part spellings_proofs

import ./compounds { Compounds, max_readings_with_guesses, Run }
import ./doubles { without_doubles }
import ./keys { Key }
import ./people { Detail }
import ./phonetics { Ending, Phonetics }
import ./spelling_list { SpellingList, words_of_phrase }
import ./words

const longest_run = people.max_words  // so that any words of a detail can count as one name
const longest_guessed_run = 2         // Abu Lhassan is Abul Hassan, cut in another place.

pub type Spellings {
  phonetics: Phonetics,
  compounds: Compounds,
  ignored: Set<Text>,
  unknowns: Set<List<Text>>,  // the words of each way to say that a detail isn't known
}

// The order of the list's lines, and of their members, makes no difference.
pub fn Spellings.new(list: SpellingList) -> Spellings {
  phonetics = Phonetics(list)
  compounds = Compounds(phonetics)
  Spellings { phonetics, compounds, ignored: list.ignored, unknowns: list.unknowns }
}

// Whether `text` is, word for word, a listed way to say that a detail isn't known.
pub fn Spellings.means_unknown(self, text: Str) -> Bool { @unknowns.has(words_of_phrase(text)) }

// Some neighbouring words of a text, from `start` up to but not including `end`.
data Span { start: Size, end: Size }

// ## Keys

// Returns each key of a detail once.
pub fn Spellings.keys(self, detail: Detail, wording: Str) -> List<Key> {
  claim every key in result { key.detail == detail }

  // A guess is only dropped where the wording has the same key for certain, so that nobody is
  // counted twice for it.
  claim every key in @keys_of_all_spans(detail, words.split(wording)) {
    result.has(key) or result.has(Key { ..key, is_guess: false })
  }

  claim every key in result {
    not (key.is_guess and result.has(Key { ..key, is_guess: false }))
  }

  found = @keys_of_all_spans(detail, words.split(wording))
  found.filter(key => not (key.is_guess and found.has(key.as_written())))
}

fn Spellings.keys_of_all_spans(self, detail: Detail, all_words: [Text]) -> List<Key> {
  claim @runs_of(all_words) returns _
  claim every span: Span {
    if @counts(all_words, span) { @keys_of_span(detail, span, @runs_of(all_words)) returns _ }
  }

  claim every span: Span {
    if @counts(all_words, span) {
      every key in @keys_of_span(detail, span, @runs_of(all_words)) { result.has(key) }
    }
  }

  claim every key in result {
    any span: Span {
      @counts(all_words, span) and @keys_of_span(detail, span, @runs_of(all_words)).has(key)
    }
  }

  runs = @runs_of(all_words)
  found = spans_of(all_words.size)
    // Abd al Rahman isn't Abd al Karim.
    .filter(
      span => span.end - span.start == all_words.size or not @ignored.has(all_words[span.end - 1])
    )
    .flat_map(span => @keys_of_span(detail, span, runs))
  without_repeats(found)
}

fn without_repeats(found: [Key]) -> List<Key> {
  claim every key: Key { result.has(key) == found.has(key) }

  Set.of(found).keys()
}

fn Spellings.keys_of_span(self, detail: Detail, span: Span, runs: Map<Span, Run>) -> List<Key> {
  claim runs.get(span) is some(whole)
    and result == @make_keys(
      detail,
      whole,
      @names_between(runs, span.start, span.end),
      words_between(runs, span.start, span.end),
    )

  @make_keys(detail, run_at(runs, span), @names_in(span, runs), words_in(span, runs))
}

// A span is read as one word, and then as its names joined. If a name of several words was among
// them, its single words are joined too. Guesses take any room that's left.
fn Spellings.make_keys(
  self,
  detail: Detail,
  whole: Run,
  names: [Run],
  single_words: [Run],
) -> List<Key> {
  claim every key in result { key.detail == detail }
  claim every reading in whole.readings.all { result.has(Key(detail, reading)) }

  var readings = Set.of(whole.readings.all + @compounds.join(names, @phonetics))
  if single_words.size > names.size { readings.extend(@compounds.join(single_words, @phonetics)) }
  guesses = whole.guesses.first_items(max(max_readings_with_guesses - readings.size, 0))
  readings.map(reading => Key(detail, reading))
    + guesses.map(guess => Key(detail, guess, is_guess: true))
}

// ## Runs of words

// The whole text counts as one word, and so does each run in it, since Abdul Rahman may also be
// written Abdulrahman.
fn spans_of(word_count: Size) -> List<Span> {
  claim every span: Span { result.has(span) == is_run(word_count, span) }

  var spans: List<Span> = [Span { start: 0, end: word_count }]
  for size in reverse 1..longest_run + 1 {
    for start in 0..word_count - size + 1 {
      invariant every span in spans { is_run(word_count, span) }
      invariant every span: Span {
        if is_run(word_count, span)
            and (span.end - span.start > size
              or (span.end - span.start == size and span.start < start)) {
          spans.has(span)
        }
      }

      spans.push_unique(Span { start, end: start + size })
    }
  }

  spans
}

fn Spellings.run_of(self, run: [Text]) -> Run {
  letters = without_doubles(run.join(""))
  sounds = @phonetics.sound_out(letters)
  Run {
    letters,
    readings: Frozen.of(@phonetics.readings_of(sounds)),
    guesses: if run.size <= longest_guessed_run {
      @compounds.split(sounds, @phonetics)
    } else {
      []
    },
    is_ignored: run.size == 1 and @ignored.has(run[0]),
  }
}

fn Spellings.runs_of(self, all_words: [Text]) -> Map<Span, Run> {
  claim every span: Span {
    if is_run(all_words.size, span) {
      result.get(span) == some(@run_of(all_words[span.start..span.end]))
    }
  }

  Map.of(spans_of(all_words.size), span => (span, @run_of(all_words[span.start..span.end])))
}

// Returns each word of a span, but takes a listed name of several words as one.
fn Spellings.names_in(self, span: Span, runs: Map<Span, Run>) -> List<Run> {
  claim result == @names_between(runs, span.start, span.end)

  var names = List<Run>(), start = span.start
  while start < span.end {
    invariant names + @names_between(runs, start, span.end)
      == @names_between(runs, span.start, span.end)

    var end = min(start + longest_run, span.end)
    while end > start + 1 and not @is_listed(run_at(runs, Span { start, end })) {
      invariant @name_end(runs, start, end) == @name_end(runs, start, min(start + 6, span.end))

      end -= 1
    }

    names.push(run_at(runs, Span { start, end }))
    start = end
  }

  names
}

fn Spellings.is_listed(self, run: Run) -> Bool { @phonetics.is_name(run.readings.by_ending) }

fn words_in(span: Span, runs: Map<Span, Run>) -> List<Run> {
  claim result == words_between(runs, span.start, span.end)

  var single_words = List<Run>()
  for start in span.start..span.end {
    single_words.push(run_at(runs, Span { start, end: start + 1 }))
  }

  single_words
}

fn run_at(runs: Map<Span, Run>, span: Span) -> read Run {
  runs.get(span) else panic("every span has its run")
}
