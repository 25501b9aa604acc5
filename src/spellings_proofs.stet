// Proofs of rule 10 of NOTES.md and of part of rule 9, for any list of spellings.
part of spellings

import unicode

// ## Nicknames

// The span is all of the words, or up to six neighbouring ones.
spec fn is_run(word_count: Int, span: Span) -> Bool {
  (span.start == 0 and span.end == word_count)
    or (span.start < span.end <= word_count and span.end - span.start <= 6)
}

spec fn Spellings.counts(self, all_words: [Text], span: Span) -> Bool {
  is_run(all_words.size, span)
    and (span.end - span.start == all_words.size or not @ignored.has(all_words[span.end - 1]))
}

// Where the longest listed name that begins at `start` ends, or else where that one word does.
spec fn Spellings.name_end(self, runs: Map<Span, Run>, start: Size, limit: Size) -> Size {
  require start < limit
  decreases limit
  claim start < result <= limit

  is_listed = runs.get(Span { start, end: limit }) is some(run)
    and @phonetics.names.has(run.readings.by_ending)
  if limit == start + 1 or is_listed { limit } else { @name_end(runs, start, limit - 1) }
}

spec fn Spellings.names_between(self, runs: Map<Span, Run>, start: Size, end: Size) -> [Run] {
  decreases end - start
  claim result.size <= max(end - start, 0)

  if start >= end { return [] }
  cut = @name_end(runs, start, min(start + 6, end))
  name = runs.get(Span { start, end: cut }) else return []
  [name] + @names_between(runs, cut, end)
}

spec fn words_between(runs: Map<Span, Run>, start: Size, end: Size) -> [Run] {
  decreases end - start
  claim result.size <= max(end - start, 0)

  if start >= end { return [] }
  word = runs.get(Span { start, end: start + 1 }) else return []
  [word] + words_between(runs, start + 1, end)
}

// The first `size` words have the same keys in `alone` as they do `shift` words along in `inside`.
spec fn is_shifted(alone: Map<Span, Run>, inside: Map<Span, Run>, size: Size, shift: Size) -> Bool {
  size + shift <= 1 << 48 and every start in 0..size, end in start + 1..=size {
    alone.get(Span { start, end }) == inside.get(Span { start: start + shift, end: end + shift })
  }
}

proof fn name_ends_shift(
  spellings: Spellings,
  alone: Map<Span, Run>,
  inside: Map<Span, Run>,
  size: Size,
  shift: Size,
  start: Size,
  limit: Size,
) {
  require is_shifted(alone, inside, size, shift), start < limit <= size
  decreases limit

  claim spellings.name_end(alone, start, limit) + shift
    == spellings.name_end(inside, start + shift, limit + shift)

  if limit > start + 1 {
    name_ends_shift(spellings, alone, inside, size, shift, start, limit - 1)
  }
}

proof fn names_shift(
  spellings: Spellings,
  alone: Map<Span, Run>,
  inside: Map<Span, Run>,
  size: Size,
  shift: Size,
  start: Size,
  end: Size,
) {
  require is_shifted(alone, inside, size, shift), start <= end <= size
  decreases end - start

  claim spellings.names_between(alone, start, end)
    == spellings.names_between(inside, start + shift, end + shift)

  if start < end {
    name_ends_shift(spellings, alone, inside, size, shift, start, min(start + 6, end))
    cut = spellings.name_end(alone, start, min(start + 6, end))
    names_shift(spellings, alone, inside, size, shift, cut, end)
  }
}

proof fn words_shift(
  alone: Map<Span, Run>,
  inside: Map<Span, Run>,
  size: Size,
  shift: Size,
  start: Size,
  end: Size,
) {
  require is_shifted(alone, inside, size, shift), start <= end <= size
  decreases end - start

  claim words_between(alone, start, end) == words_between(inside, start + shift, end + shift)

  if start < end { words_shift(alone, inside, size, shift, start + 1, end) }
}

// A name keeps all its keys, and so all its agreements, wherever it stands among other words.
pub proof fn nicknames_take_no_key(
  spellings: Spellings,
  detail: Detail,
  name: [Text],
  longer: [Text],
  at: Size,
) {
  require 1 <= name.size <= 6, not spellings.ignored.has(name[name.size - 1])
  require at + name.size <= longer.size, longer[at..at + name.size] == name

  claim if spellings.keys_of_all_spans(detail, name) returns own {
    if spellings.keys_of_all_spans(detail, longer) returns kept {
      every key in own { kept.has(key) }
    }
  }

  if spellings.keys_of_all_spans(detail, name) returns _ {
    if spellings.keys_of_all_spans(detail, longer) returns kept {
      alone = spellings.runs_of(name)
      inside = spellings.runs_of(longer)

      prove every span: Span {
        if spellings.counts(name, span) {
          every key in spellings.keys_of_span(detail, span, alone) { kept.has(key) }
        }
      } by {
        if spellings.counts(name, span) {
          names_shift(spellings, alone, inside, name.size, at, span.start, span.end)
          words_shift(alone, inside, name.size, at, span.start, span.end)
          prove spellings.counts(longer, Span { start: span.start + at, end: span.end + at })
        }
      }
    }
  }
}

// ## Doubled letters

// Writing any letter twice leaves a word's keys as they were.
pub proof fn doubles_never_count(
  spellings: Spellings,
  single: Text,
  double: Text,
  before: [Char],
  letter: Char,
  after: [Char],
) {
  require single.char_list() == before + [letter] + after
  require double.char_list() == before + [letter, letter] + after, not unicode.is_digit(letter)

  claim if spellings.run_of([single]) returns run {
    if spellings.run_of([double]) returns same {
      same.readings == run.readings and same.guesses == run.guesses
    }
  }

  doubles.doubling_is_undone(before, letter, after)
}

// ## Endings

// Two words agree if, with their doubles dropped, they differ only in endings of one group.
pub proof fn endings_agree(
  spellings: Spellings,
  one: Text,
  other: Text,
  stem: Text,
  first: Ending,
  second: Ending,
) {
  require spellings.phonetics.endings.has(first),
    spellings.phonetics.endings.has(second),
    first.leader == second.leader
  require without_doubles(one).strip_suffix(first.letters) == some(stem[..])
  require without_doubles(other).strip_suffix(second.letters) == some(stem[..])

  claim if spellings.run_of([one]) returns run {
    if spellings.run_of([other]) returns others {
      any reading in run.readings.all { others.readings.all.has(reading) }
    }
  }

  if spellings.run_of([one]) returns run {
    if spellings.run_of([other]) returns others {
      if spellings.phonetics.sound_with(stem, first) returns sound {
        prove spellings.phonetics.sound_out(without_doubles([one].join(""))).by_endings.has(sound)
        prove run.readings.all.has(spellings.phonetics.reading_of(sound))
          and others.readings.all.has(spellings.phonetics.reading_of(sound))
      }
    }
  }
}
