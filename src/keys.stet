// The keys by which details are compared.
import sha256
import server/store
import ./people { Detail }

const beginning_size = 4  // in characters

// Readings are only compared whole, or by how they begin. So a hash can stand for each, and then a
// search's room goes by how many keys it has, and not by their length. The top 16 bits are a hash
// of the reading's beginning, and the rest are one of the whole reading.
pub type Code = u64

// One reading of one detail, such as a way to read the family name. It's a guess if it cuts a word
// up where no space was written.
pub data Key { detail: Detail, code: Code = 0, is_guess: Bool = false }

// Those that were saved as text get their codes when they're respelled, before the server listens.
pub Key is store.Row { removed = ["span", "key"] }

pub fn Key.new(detail: Detail, reading: Str, is_guess: Bool = false) -> Key {
  code = (hash(reading.first_chars(beginning_size)) <<% 48) | (hash(reading) >> 16)
  Key { detail, code, is_guess }
}

fn hash(text: Str) -> u64 {
  sha256.sha256(text).be64(0) else panic("a digest has 32 bytes")
}

pub fn Key.beginning(self) -> u16 { u16(@code >> 48) }

// The same reading, as someone has it who wrote those very words.
pub fn Key.as_written(self) -> Key { Key { ..self, is_guess: false } }

pub fn Key.as_guess(self) -> Key { Key { ..self, is_guess: true } }

// Two descriptions agree on a detail if they have one of its keys in common, unless it's a guess
// for both. So Nurahmad agrees with Nur Ahmed, but Alim doesn't with Kalim, though Ali is Cali.
pub fn agree_on(detail: Detail, ours: [Key], theirs: [Key]) -> Bool {
  claim result == any key in ours {
    key.detail == detail
      and (theirs.has(Key { ..key, is_guess: false })
        or (not key.is_guess and theirs.has(Key { ..key, is_guess: true })))
  }

  written = codes_among(theirs, detail, are_guesses: false)
  guessed = codes_among(theirs, detail, are_guesses: true)
  ours.any(key => {
    key.detail == detail and (written.has(key.code) or (not key.is_guess and guessed.has(key.code)))
  })
}

// Searching a list of whole keys would make comparing large searches three times as slow.
fn codes_among(keys: [Key], detail: Detail, are_guesses: Bool) -> List<Code> {
  claim every code: Code {
    result.has(code) == keys.has(Key { detail, code, is_guess: are_guesses })
  }

  var codes = List<Code>()
  for key in keys {
    if key.detail == detail and key.is_guess == are_guesses { codes.push(key.code) }
  }

  codes
}

expect Key(:name, "mohamed").beginning() == Key(:name, "mohan").beginning()
expect Key(:name, "mohamed") != Key(:name, "mohan")
