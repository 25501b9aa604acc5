// Who has been introduced to whom, and who has agreed. This module never sees a description or a
// score, so what it tells a caller can't depend on one.
import server/store
import ./refusal { Refusal }
import ./registry { SearchId }

// All that a caller is told about their search. Each number is that of their current offer.
pub type Status = searching | offered(Int) | agreed(Int) | connected(Int) | closed

pub table Status.word(self) -> Str {
  :searching    => "searching"
  :offered(_)   => "offered"
  :agreed(_)    => "agreed"
  :connected(_) => "connected"
  :closed       => "closed"
}

pub fn Status.offer(self) -> Int? {
  match self {
    :offered(number) | :agreed(number) | :connected(number) => number
    :searching | :closed => none
  }
}

// One caller's half of an introduction. Their offers are numbered from 1, so that a late answer to
// one isn't taken as an answer to the next.
pub data Offer { partner: SearchId, number: Int, has_agreed: Bool = false }

// Who ruled a pair out: a caseworker, or one of the two callers.
pub type Ending = rejected | declined

data Counts { offers: Int = 0 }

pub type Switchboard {
  offers: store.Table<SearchId, Offer> = store.Table(),
  counts: store.Table<SearchId, Counts> = store.Table(),
  endings: store.Table<(SearchId, SearchId), Ending> = store.Table(),  // in both orders
}

pub Switchboard is store.Tables

pub fn Switchboard.new() -> Switchboard { Switchboard {} }

// ## Looking up

pub fn Switchboard.status(self, id: SearchId) -> Status {
  offer = @offers.get(id) else return :searching
  if not offer.has_agreed { return :offered(offer.number) }
  if @has_agreed_to(offer.partner, id) { :connected(offer.number) } else { :agreed(offer.number) }
}

pub fn Switchboard.partner(self, id: SearchId) -> SearchId? { @offers.get(id)?.partner }

pub fn Switchboard.is_ruled_out(self, one: SearchId, other: SearchId) -> Bool {
  @endings.has((one, other)) or @endings.has((other, one))
}

fn Switchboard.has_agreed_to(self, id: SearchId, partner: SearchId) -> Bool {
  @offers.get(id) is some(offer) and offer.partner == partner and offer.has_agreed
}

fn Switchboard.is_declined(self, one: SearchId, other: SearchId) -> Bool {
  @endings.get((one, other)) is some(:declined) or @endings.get((other, one)) is some(:declined)
}

// ## What a caseworker does

// Makes each of the two an offer.
pub fn Switchboard.introduce(edit self, one: SearchId, other: SearchId) {
  if @is_ruled_out(one, other) { fail Refusal.ended }
  if @offers.has(one) or @offers.has(other) { fail Refusal.busy }
  @make_offer(one, other)
  @make_offer(other, one)
}

fn Switchboard.make_offer(edit self, id: SearchId, partner: SearchId) {
  var counts = @counts.get(id) else Counts {}
  counts.offers += 1
  @counts.put(id, counts)
  @offers.put(id, Offer { partner, number: counts.offers })
}

// Rules a pair out, and ends their introduction if they have one.
pub fn Switchboard.reject(edit self, one: SearchId, other: SearchId) {
  // A caller's no mustn't become a rejection, which could be taken back.
  if not @is_declined(one, other) { @rule_out(one, other, :rejected) }
}

// Takes back a rejection.
pub fn Switchboard.reopen(edit self, one: SearchId, other: SearchId) {
  if @is_declined(one, other) { fail Refusal.declined }
  @endings.remove((one, other))
  @endings.remove((other, one))
}

// ## What a caller does

pub fn Switchboard.agree(edit self, id: SearchId, number: Int) {
  offer = @numbered_offer(id, number)
  @offers.put(id, Offer { ..offer, has_agreed: true })
}

// A caller may say no at any time, even after the two have been connected.
pub fn Switchboard.decline(edit self, id: SearchId, number: Int) {
  @rule_out(id, @numbered_offer(id, number).partner, :declined)
}

fn Switchboard.numbered_offer(self, id: SearchId, number: Int) -> Offer {
  offer = @offers.get(id) else fail Refusal.offer
  if offer.number != number { fail Refusal.offer }
  offer
}

// ## Parting

// Erases all that's known of a search. Its partner, if it has one, goes back to searching.
pub fn Switchboard.forget(edit self, id: SearchId) {
  if @partner(id) is some(partner) { @disconnect(id, partner) }
  @counts.remove(id)
  for (_, other) in @endings.all().under(id).keys() {
    @endings.remove((id, other))
    @endings.remove((other, id))
  }
}

fn Switchboard.rule_out(edit self, one: SearchId, other: SearchId, ending: Ending) {
  @endings.put((one, other), ending)
  @endings.put((other, one), ending)
  @disconnect(one, other)
}

fn Switchboard.disconnect(edit self, one: SearchId, other: SearchId) {
  if @partner(one) == other { @offers.remove(one) }
  if @partner(other) == one { @offers.remove(other) }
}
