// What all requests and replies have in common. A request is one line, and its reply ends with a
// line that begins with OK or ERR.
import error
import ./questions { Message }
import ./refusal { Refusal }

pub const max_line_size = 4_096
pub const typing_timeout = 15m  // A caller may be typing a description by hand.

// `verb` is in upper case, and `rest` is whatever followed it.
pub data Request { verb: Text, rest: Text }

pub fn parse(line: [u8]) -> Request {
  text = without_direction_marks(line.utf8() else fail Refusal.text)

  // What one person writes is shown on another's terminal, where it mustn't pass for a reply.
  if text.chars.any(char => char.is_unsafe_to_print()) { fail Refusal.text }
  (verb, rest) = text.trim().cut(' ')
  Request { verb: verb.upper_ascii(), rest: (rest else "").trim() }
}

// A keyboard for Arabic or Persian may add these unseen, so a caller couldn't take them out.
fn without_direction_marks(text: Str) -> Text {
  var kept = ""
  for char in text.chars {
    is_mark = char is '\u{61c}' | '\u{200e}' | '\u{200f}' | '\u{202a}'..='\u{202e}'
      | '\u{2066}'..='\u{2069}'
    if not is_mark { kept.push_char(char) }
  }

  kept
}

pub fn parse_number(text: Str) -> Int { text.to_int() else fail Refusal.arguments }

// Reads a number, and then the text of a question or of an answer.
pub fn parse_numbered_message(arguments: Str) -> (Int, Message) {
  (number, text) = arguments.cut(' ')
  (parse_number(number), Message.of((text else "").trim()) else fail Refusal.arguments)
}

// Returns the reply that `run` gives to a line, or the error if it fails.
pub fn answer(line: [u8], run: fn(Request) -> Text fails Refusal | error.Error) -> Text {
  run(parse(line)) catch e {
    match e {
      Refusal(reason) => refused(reason)
      error.Error(failure) => report_unsaved(failure)
    }
  }
}

pub fn refused(reason: Refusal) -> Text { "ERR {reason.word()} {reason.explanation}\n" }

// Logs a failure of the store, and returns the reply.
pub fn report_unsaved(failure: error.Error) -> Text {
  Log.line("can't save a change: {failure}")
  if failure.had_no_effect() {
    refused(:later)
  } else {
    "ERR unsure that may or may not have been saved\n"
  }
}

expect parse(" me  name=Amina ") == Request { verb: "ME", rest: "name=Amina" }
expect parse("ME name=a\rOK") fails :text
expect parse("\u{200f}SAY \u{202b}نعم\u{202c}") == Request { verb: "SAY", rest: "نعم" }
expect parse([0xff]) fails :text
expect parse_numbered_message("2  Which  school?") == (2, "Which  school?")
expect parse_numbered_message("2 {"ن".repeat(501)}") fails :arguments
expect parse_numbered_message("Which school?") fails :arguments
