// The years in which someone may have been born. An age is turned into these when it's given, so
// that it still fits a relative who calls years later.
import time

const max_age = 130

pub type Year = Int where 0 <= it <= 9_999

// Both ends are included.
pub data Years { first: Year, last: Year } where first <= last

pub fn Years.range(self) -> Text {
  if @first == @last { "{@first}" } else { "{@first}-{@last}" }
}

// Reads "1988" or "1985-1990". Returns none for years in which nobody alive can have been born.
pub fn from_birth(text: Str, today: time.Date) -> Years? {
  (first, last) = try parse_range(text)
  of_living_person(first, last, today)
}

// Reads "35" or "30-40". Someone who hasn't yet had this year's birthday was born a year earlier.
pub fn from_age(text: Str, today: time.Date) -> Years? {
  (youngest, oldest) = try parse_range(text)
  of_living_person(today.year - oldest - 1, today.year - youngest, today)
}

fn of_living_person(first: Int, last: Int, today: time.Date) -> Years? {
  if not today.year - max_age - 1 <= first <= last <= today.year { return none }
  Years { first: try Year.of(first), last: try Year.of(last) }
}

fn parse_range(text: Str) -> (u16, u16)? {
  (before, after) = text.cut('-')
  low = try parse_number(before)
  high = try parse_number(after else before)
  if low <= high { (low, high) } else { none }
}

fn parse_number(text: Str) -> u16? { u16.of(try text.trim().parse_digits(10)) }
