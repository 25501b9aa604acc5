// Why a request was refused. The client gets ERR, the case's word and its explanation.
pub table Refusal | explanation: Str {
  unknown         | "there's no such command here"
  arguments       | "that isn't what this command takes"
  text            | "send UTF-8 with no control characters"
  field           | "write each field once, as in name=Amina; family=Yusuf"
  wording         | "a detail is one to six words, in at most 200 bytes"
  years           | "give a year of birth or an age, as in born=1985-1990 or age=35"
  nameless        | "a description needs a name"
  order           | "describe yourself with ME first"
  ticket          | "no open search has that ticket"
  token           | "that isn't a caseworker's token"
  later           | "nothing was done, so try again later"
  missing         | "there's no such search"
  unmatched       | "those two aren't each searching for the other"
  alone           | "that search has no match that hasn't been ruled out"
  ended           | "that pair has been ruled out"
  busy            | "one of the two has an offer already"
  declined        | "one of the two said no"
  offer           | "you have no offer with that number"
  rivals          | "it's a close call, so COMPARE the pair, and name each rival after OVER"
  unconnected     | "nothing passes until you have both said yes"
  full            | "your relative has to clear some of your lines first"
  often           | "too many searches have come from your address, so try again later"
  many            | "that search holds ten questions, so DROP one first"
  question        | "there's no such question, or it's closed"
  waiting         | "one of the two, or a rival, has a question to answer first"
}

// A search with no match gets the same word as a pair that doesn't match.
pub fn Refusal.word(self) -> Str {
  if self is :alone { "unmatched" } else { @name }
}
