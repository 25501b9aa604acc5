import ./helpers { spellings_file }
import ./spelling_list

fn readings(word: Str, further_lines: Str = "") -> Readings {
  phonetics = Phonetics(spelling_list.parse(spellings_file + further_lines))
  phonetics.readings_of(phonetics.sound_out(word))
}

test "a word is read by its ending and by its letters, and a listed name as its leader" {
  expect readings("saleh")
    == Readings { all: ["sala", "salea", "saleh"], by_ending: "sala", by_letters: "saleh" }
  expect readings("nur") == Readings { all: ["nor"], by_ending: "nor", by_letters: "nor" }
  expect readings("cali") == Readings { all: ["ale"], by_ending: "ale", by_letters: "ale" }
}

test "where an ending already gives a word's reading by letters, the endings' last stands for it" {
  expect readings("saleh", "names: Salah = Salih")
    == Readings { all: ["sala", "salea"], by_ending: "sala", by_letters: "salea" }
}
