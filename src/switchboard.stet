// Who has been introduced to whom, who has agreed, and the lines that pass between them. This
// module never sees a description or a score, so what it tells a caller can't depend on one.
import server/store
import ./refusal { Refusal }
import ./registry { SearchId }

const max_kept_lines = 1_000  // for each caller

// Where a search stands, as its caller is told. Each number is that of their current offer.
pub type Status = searching | offered(Int) | agreed(Int) | connected(Int) | closed

pub table Status.word(self) -> Str {
  :searching    => "searching"
  :offered(_)   => "offered"
  :agreed(_)    => "agreed"
  :connected(_) => "connected"
  :closed       => "closed"
}

pub fn Status.offer(self) -> Int? {
  match self {
    :offered(number) | :agreed(number) | :connected(number) => number
    :searching | :closed => none
  }
}

// One caller's half of an introduction. Their offers are numbered from 1, so that a late answer to
// one isn't taken as an answer to the next.
pub data Offer { partner: SearchId, number: Int, has_agreed: Bool = false }

// Who ruled a pair out: a caseworker, or one of the two callers.
pub type Ruling = rejected | declined

// A line for a caller. Each caller's are numbered from 1, through all of their introductions.
pub data Line { number: Int, text: Text }

// How many offers and lines a caller has ever been sent or has waiting, and how many times they've
// said no. Unlike a Ruling, that outlasts the search that was refused.
data Counts { offers: Int = 0, lines: Int = 0, noes: Int = 0 }

pub type Switchboard {
  offers: store.Table<SearchId, Offer> = store.Table(),
  ended_offers: store.Table<SearchId, Offer> = store.Table(),  // which may still be refused
  lines: store.Table<(SearchId, Int), Text> = store.Table(),   // by receiver and number
  counts: store.Table<SearchId, Counts> = store.Table(),
  rulings: store.Table<(SearchId, SearchId), Ruling> = store.Table(),  // in both orders
}

pub Switchboard is store.Tables { rulings as "endings" }

pub fn Switchboard.new() -> Switchboard { Switchboard {} }

// ## Terms for claims

pub spec fn Switchboard.offer_to(self, id: SearchId) -> Offer? { @offers.row(id) }

// The caller's latest offer, whether or not it has ended, unless they've said no to it.
pub spec fn Switchboard.refusable(self, id: SearchId) -> Offer? {
  @offers.row(id) else @ended_offers.row(id)
}

pub spec fn Switchboard.said_yes(self, id: SearchId, partner: SearchId) -> Bool {
  @offers.row(id) is some(offer) and offer.partner == partner and offer.has_agreed
}

// Each of the two has an offer of the other, answered or not.
pub spec fn Switchboard.have_their_offer(self, one: SearchId, other: SearchId) -> Bool {
  @offer_to(one)?.partner == other and @offer_to(other)?.partner == one
}

// The caller has said yes, whether or not their partner has.
pub spec fn Switchboard.may_speak(self, id: SearchId) -> Bool {
  @offers.row(id) is some(offer) and offer.has_agreed and @have_their_offer(id, offer.partner)
}

// The caller and their partner have each said yes to the other.
pub spec fn Switchboard.both_said_yes(self, id: SearchId) -> Bool {
  @offers.row(id) is some(offer) and offer.has_agreed and @said_yes(offer.partner, id)
}

pub spec fn Switchboard.said_no(self, id: SearchId, partner: SearchId) -> Bool {
  @rulings.row((id, partner)) == some(Ruling.declined)
}

// A caseworker rejected the pair, or one of the two said no.
pub spec fn Switchboard.has_ruling(self, one: SearchId, other: SearchId) -> Bool {
  @rulings.row((one, other)) is not none or @rulings.row((other, one)) is not none
}

pub spec fn Switchboard.line_for(self, id: SearchId, number: Int) -> Text? {
  @lines.row((id, number))
}

// The caller's offer, answer and mailbox are as they were.
pub spec fn Switchboard.is_unchanged_for(self, before: Switchboard, id: SearchId) -> Bool {
  @offer_to(id) == before.offer_to(id)
    and @refusable(id) == before.refusable(id)
    and @lines.count_in(:under(id)) == before.lines.count_in(:under(id))
    and every number: Int { @line_for(id, number) == before.line_for(id, number) }
}

pub spec fn Switchboard.last_line_number(self, id: SearchId) -> Int {
  @counts.row(id)?.lines else 0
}

// The same, leaving out greetings that are waiting for the caller's yes.
pub spec fn Switchboard.last_readable_number(self, id: SearchId) -> Int {
  is_held_back = @offer_to(id) is some(own) and not own.has_agreed
  @last_line_number(id) - if is_held_back { @lines.count_in(:under(id)) } else { 0 }
}

pub spec fn Switchboard.noes_from(self, id: SearchId) -> Int { @counts.row(id)?.noes else 0 }

pub spec fn Switchboard.has_room(self, id: SearchId) -> Bool { @lines.count_in(:under(id)) < 1_000 }

// ## Looking up

pub fn Switchboard.status(self, id: SearchId) -> Status {
  claim (result is :connected(_)) == @both_said_yes(id)

  // Until a caller says yes, they learn nothing of the other's answer.
  claim if @offer_to(id) is some(own) and not own.has_agreed { result == :offered(own.number) }
  claim (result is :searching) == (@offer_to(id) is none)

  offer = @offers.get(id) else return :searching
  if @connected_partner(id) is not none { return :connected(offer.number) }
  if offer.has_agreed { :agreed(offer.number) } else { :offered(offer.number) }
}

pub fn Switchboard.partner(self, id: SearchId) -> SearchId? { @offers.get(id)?.partner }

pub fn Switchboard.are_partners(self, one: SearchId, other: SearchId) -> Bool {
  claim result == @have_their_offer(one, other)

  @partner(one) == other and @partner(other) == one
}

pub fn Switchboard.is_ruled_out(self, one: SearchId, other: SearchId) -> Bool {
  claim result == @has_ruling(one, other)

  @rulings.has((one, other)) or @rulings.has((other, one))
}

pub fn Switchboard.no_count(self, id: SearchId) -> Int {
  claim result == @noes_from(id)

  @counts.get(id)?.noes else 0
}

// Returns the first line for a caller whose number is above `after`.
pub fn Switchboard.next_line(self, id: SearchId, after: Int) -> Line? {
  claim if result is not none { @both_said_yes(id) }
  claim if result is some(line) {
    line.number > after and @line_for(id, line.number) == line.text
  }

  // No line is skipped.
  claim every number: Int {
    if @both_said_yes(id) and number > after and @line_for(id, number) is not none {
      result is some(line) and line.number <= number
    }
  }

  if @connected_partner(id) is none { return none }
  ((_, number), text) = try @lines.all().under(id).after((id, after)).limit(1).to_list().first()
  Line { number, text }
}

fn Switchboard.connected_partner(self, id: SearchId) -> SearchId? {
  partner = try @partner(id)
  if @has_agreed_to(id, partner) and @has_agreed_to(partner, id) { partner } else { none }
}

// The speaker has said yes to the receiver, whose offer is of the speaker, answered or not.
fn Switchboard.may_leave_line(self, speaker: SearchId, receiver: SearchId) -> Bool {
  @has_agreed_to(speaker, receiver) and @partner(receiver) == speaker
}

fn Switchboard.has_agreed_to(self, id: SearchId, partner: SearchId) -> Bool {
  @offers.get(id) is some(offer) and offer.partner == partner and offer.has_agreed
}

fn Switchboard.is_declined(self, one: SearchId, other: SearchId) -> Bool {
  @rulings.get((one, other)) is some(:declined) or @rulings.get((other, one)) is some(:declined)
}

// ## Counting

// Returns the caller's new counts.
fn Switchboard.add_to_counts(edit self, id: SearchId, added: Counts) -> Counts {
  var counts = @counts.get(id) else Counts {}
  counts.offers += added.offers
  counts.lines += added.lines
  counts.noes += added.noes
  @counts.put(id, counts)
  counts
}

// ## What a caseworker does

// Makes each of the two an offer.
pub fn Switchboard.introduce(edit self, one: SearchId, other: SearchId) {
  claim succeeds
    == (not (old self).has_ruling(one, other)
      and (old self).offer_to(one) is none
      and (old self).offer_to(other) is none)
  claim if succeeds {
    @offer_to(one)?.partner == other and @offer_to(other)?.partner == one
  }

  claim every id: SearchId {
    if id != one and id != other { @offer_to(id) == (old self).offer_to(id) }
  }

  @check_free(one, other)
  @make_offer(one, other)
  @make_offer(other, one)
}

// Fails unless the two could be introduced.
pub fn Switchboard.check_free(self, one: SearchId, other: SearchId) {
  if @is_ruled_out(one, other) { fail Refusal.ended }
  if @offers.has(one) or @offers.has(other) { fail Refusal.busy }
}

fn Switchboard.make_offer(edit self, id: SearchId, partner: SearchId) {
  number = @add_to_counts(id, Counts { offers: 1 }).offers
  @offers.put(id, Offer { partner, number })
  @ended_offers.remove(id)
}

// Rules a pair out, and ends their introduction if they have one.
pub fn Switchboard.reject(edit self, one: SearchId, other: SearchId) {
  claim every id: SearchId {
    @last_readable_number(id) == (old self).last_readable_number(id)
  }

  claim every id: SearchId { @refusable(id) == (old self).refusable(id) }

  // A caller's no mustn't become a rejection, which could be taken back.
  if @is_declined(one, other) { return }
  @rule_out(one, other, :rejected)
  @disconnect(one, other)
}

// Takes back a rejection.
pub fn Switchboard.reopen(edit self, one: SearchId, other: SearchId) {
  if @is_declined(one, other) { fail Refusal.declined }
  @rulings.remove((one, other))
  @rulings.remove((other, one))
}

// ## What a caller does

pub fn Switchboard.agree(edit self, id: SearchId, number: Int) {
  claim succeeds == ((old self).offer_to(id)?.number == number)
  claim if succeeds {
    (old self).offer_to(id) is some(own) and @said_yes(id, own.partner)
  }

  claim @offers.differs_only_at(old @offers, id)

  offer = numbered(@offers.get(id), number)
  @offers.put(id, Offer { ..offer, has_agreed: true })
}

// A caller may say no to their latest offer at any time, even after the two have been connected or
// parted. It takes the same steps whether or not the other search is still open.
pub fn Switchboard.decline(edit self, id: SearchId, number: Int) {
  claim succeeds == ((old self).refusable(id)?.number == number)
  claim if succeeds and (old self).refusable(id) is some(own) {
    @said_no(id, own.partner) and @refusable(id) is none
  }

  claim if succeeds and (old self).offer_to(id) is some(own) {
    not @said_yes(id, own.partner) and not @said_yes(own.partner, id)
  }

  // Once the offer has ended, a no changes nobody's offer or lines.
  claim if (old self).offer_to(id) is none {
    identical(@offers, old @offers) and identical(@lines, old @lines)
  }

  partner = numbered(@offers.get(id) else @ended_offers.get(id), number).partner
  _ = @add_to_counts(id, Counts { noes: 1 })
  @rule_out(id, partner, :declined)
  if @offers.has(id) { @disconnect(id, partner) }
  @ended_offers.remove(id)
}

// The line is kept until its receiver clears it, since the two may seldom be on the line together.
// The first to say yes may leave some, which `next_line` holds back until the other says yes too.
pub fn Switchboard.say(edit self, id: SearchId, text: Str) {
  claim if not (old self).may_speak(id) { fails and identical(self, old self) }

  // The line goes to the speaker's partner, and to nobody else.
  claim every receiver: SearchId, number: Int {
    if @lines.row((receiver, number)) != (old @lines).row((receiver, number)) {
      (old self).said_yes(id, receiver) and (old self).have_their_offer(id, receiver)
    }
  }

  // Once the speaker has said yes, only a full mailbox stops a line, and it's the partner's next.
  claim if (old self).may_speak(id) and (old self).offer_to(id) is some(own) {
    last = (old self).last_line_number(own.partner)
    succeeds == (old self).has_room(own.partner)
      and if succeeds {
        @line_for(own.partner, last + 1) == text and @last_line_number(own.partner) == last + 1
      }
  }

  // It replaces no other line, and changes nobody's answer.
  claim every receiver: SearchId, number: Int {
    if (old self).line_for(receiver, number) is some(earlier) {
      @line_for(receiver, number) == earlier
    }
  }

  claim identical(@offers, old @offers)
  claim every other: SearchId {
    if not (old self).have_their_offer(id, other) { @is_unchanged_for(old self, other) }
  }

  partner = @partner(id) else fail Refusal.unconnected
  if not @may_leave_line(id, partner) { fail Refusal.unconnected }
  if @lines.count_under(partner) >= max_kept_lines { fail Refusal.full }
  number = @add_to_counts(partner, Counts { lines: 1 }).lines
  @lines.insert((partner, number), text)
}

// Erases the lines that a caller has been sent, up to and including the one numbered `last`.
pub fn Switchboard.clear(edit self, id: SearchId, last: Int) {
  claim every receiver: SearchId, number: Int {
    @line_for(receiver, number)
      == if receiver == id and number <= last {
        none
      } else {
        (old self).line_for(receiver, number)
      }
  }

  claim every other: SearchId {
    if other != id { @is_unchanged_for(old self, other) }
  }

  keys = @lines.all().under(id).through((id, last)).keys()
  prove every key in keys { key.0 == id and key.1 <= last }
  prove every number: Int {
    if number <= last and @line_for(id, number) is not none { keys.has((id, number)) }
  }

  for done, key in keys {
    invariant every receiver: SearchId, number: Int {
      @line_for(receiver, number)
        == if keys[..done].has((receiver, number)) {
          none
        } else {
          (old self).line_for(receiver, number)
        }
    }

    invariant every other: SearchId {
      if other != id {
        @lines.count_in(:under(other)) == (old @lines).count_in(:under(other))
      }
    }

    @lines.remove(key)
  }
}

fn numbered(found: Offer?, number: Int) -> Offer {
  offer = found else fail Refusal.offer
  if offer.number != number { fail Refusal.offer }
  offer
}

// ## Parting

// Erases all that's known of a search. Its partner, if it has one, goes back to searching, and
// keeps its id so as to be able to say no.
pub fn Switchboard.forget(edit self, id: SearchId) {
  claim every other: SearchId {
    if other != id {
      @last_readable_number(other) == (old self).last_readable_number(other)
        and @refusable(other) == (old self).refusable(other)
    }
  }

  if @partner(id) is some(partner) { @disconnect(id, partner) }
  @ended_offers.remove(id)
  @counts.remove(id)
  for (_, other) in @rulings.all().under(id).keys() {
    @rulings.remove((id, other))
    @rulings.remove((other, id))
  }
}

fn Switchboard.rule_out(edit self, one: SearchId, other: SearchId, ruling: Ruling) {
  @rulings.put((one, other), ruling)
  @rulings.put((other, one), ruling)
}

fn Switchboard.disconnect(edit self, one: SearchId, other: SearchId) {
  if @partner(one) == other { @end_offer(one) }
  if @partner(other) == one { @end_offer(other) }
}

// The lines go too, or they would seem to come from the next partner.
fn Switchboard.end_offer(edit self, id: SearchId) {
  claim @offer_to(id) is none and @offers.differs_only_at(old @offers, id)
  claim @last_line_number(id) == (old self).last_readable_number(id)
  claim @counts.differs_only_at(old @counts, id)
  claim @refusable(id) == (old self).refusable(id)
  claim every other: SearchId {
    if other != id { @is_unchanged_for(old self, other) }
  }

  if @offers.get(id) is some(offer) {
    @ended_offers.put(id, offer)

    // Greetings that the caller never agreed to hear give their numbers back, or a gap would tell
    // of them.
    if not offer.has_agreed {
      _ = @add_to_counts(id, Counts { lines: -@lines.count_under(id) })
    }
  }

  @offers.remove(id)
  @clear(id, Int.max_value())
}

// ## Rules for every change, which `State.rules` applies

// A new offer starts unanswered, and is for a pair that `is_match` accepts and nobody has ruled
// out. After that its partner stays the same, so a yes can't be moved to someone else.
pub fn Switchboard.offers_are_sound(
  self,
  before: Switchboard,
  is_match: fn(SearchId, SearchId) -> Bool,
) -> Bool {
  @offers.all_changes(before.offers, (id, old_offer, new_offer) => match (old_offer, new_offer) {
    (_, none) => true
    (some(earlier), some(offer)) => offer.partner == earlier.partner
    (none, some(offer)) => {
      not offer.has_agreed
        and not before.rulings.has((id, offer.partner))
        and is_match(id, offer.partner)
    }
  })
}

// A line is saved only once its speaker has said yes. It may still be waiting for its receiver's.
pub fn Switchboard.speakers_had_agreed(self, before: Switchboard) -> Bool {
  @lines.all_changes(before.lines, (key, _, line) => {
    (receiver, _) = key
    line is none
      or (before.partner(receiver) is some(speaker) and before.may_leave_line(speaker, receiver))
  })
}

// A no is erased only along with one of its two searches.
pub fn Switchboard.keeps_every_no(
  self,
  before: Switchboard,
  is_open: fn(SearchId) -> Bool,
) -> Bool {
  @rulings.all_changes(before.rulings, (key, old_ruling, new_ruling) => {
    old_ruling is not some(:declined)
      or new_ruling is some(:declined)
      or not is_open(key.0)
      or not is_open(key.1)
  })
}

// A search's count of noes never falls while it's open.
pub fn Switchboard.keeps_every_count_of_noes(
  self,
  before: Switchboard,
  is_open: fn(SearchId) -> Bool,
) -> Bool {
  @counts.all_changes(before.counts, (id, old_counts, new_counts) => {
    (new_counts?.noes else 0) >= (old_counts?.noes else 0) or not is_open(id)
  })
}
