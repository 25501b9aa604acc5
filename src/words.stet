// Splits what a caller wrote into words, in any script.
import text_search
import unicode

// Returns the words of `text`, in lower case and without accents. An apostrophe, or a letter that
// stands in for one, is dropped, so Sa'id and Saʿid are each the one word "said".
pub fn split(text: Str) -> List<Text> {
  var words = List<Text>(), word = ""
  for char in text_search.fold(unicode.nfkc(text)).chars {
    if is_silent(char) { continue }
    if is_part_of_word(char) {
      word.push_char(char)
    } else if not word.is_empty() {
      words.push(replace(edit word, ""))
    }
  }

  if not word.is_empty() { words.push(word) }
  words
}

fn is_silent(char: Char) -> Bool {
  char is '\'' | '`' | '‘' | '’' or unicode.category(char) is :modifier_letter | :format
}

fn is_part_of_word(char: Char) -> Bool {
  unicode.is_letter(char)
    or unicode.category(char) is :decimal_number | :nonspacing_mark | :spacing_mark
}

expect split("  José-María,  O'Neil ") == ["jose", "maria", "oneil"]
expect split("Saʿid Sa’id") == ["said", "said"]
expect split("مُحَمَّد Олена सीता") == ["محمد", "олена", "सीता"]
expect split("?! -").is_empty()
