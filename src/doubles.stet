// A doubled letter never counts, in a name or in the group's list.
import unicode

// Digits are left alone, since Block 11 isn't Block 1.
pub fn without_doubles(sound: Str) -> Text {
  claim result == undoubled(sound.char_list())

  var single = "", previous: Char? = none
  spec var done: [Char] = []
  for char in sound.chars {
    invariant done + _rest.char_list() == sound.char_list()
    invariant single == undoubled(done) and previous == done.last()

    spec done = done + [char]
    if previous != char or unicode.is_digit(char) { single.push_char(char) }
    previous = char
  }

  single
}

pub spec fn undoubled(chars: [Char]) -> [u8] {
  last = chars.last() else return []
  before = chars[..chars.size - 1]
  if before.last() == last and not unicode.is_digit(last) {
    undoubled(before)
  } else {
    undoubled(before) + "{last}".bytes
  }
}

pub proof fn doubling_is_undone(before: [Char], letter: Char, after: [Char]) {
  require not unicode.is_digit(letter)

  claim undoubled(before + [letter, letter] + after) == undoubled(before + [letter] + after)

  if after.size > 0 { doubling_is_undone(before, letter, after[..after.size - 1]) }
}
