// Finds the listed names inside a sound, and rewrites it with each name as its group's leader. So
// the sounds of Muhammadali and of Mehmetali come out alike, however many spellings are listed.
import unicode

// Where two words meet, a doubled letter is dropped or a listed pair is made, as when Mohamed takes
// the h of Hassan. Rewriting leaves out the letters that can come and go like that, at the `front`
// and the `back` of any of a name's spellings.
data Name { leader: Text, front: Set<Char> = Set(), back: Set<Char> = Set() }

pub type NameFinder {
  names: List<Name> = [],
  by_leader: Map<Text, Size> = Map(),  // a name's position, by the sound that stands for its group
  forms: List<Node> = [Node {}],       // a trie of the ways that names can look inside a word
}

// `next` has the position of the node that follows each of `bytes`.
data Node { bytes: List<u8> = [], next: List<Size> = [], names: List<Size> = [] }

fn Node.child(self, byte: u8) -> Size? { @next[try @bytes.find(byte)] }

pub fn NameFinder.new() -> NameFinder { NameFinder {} }

// Adds one spelling of the name that `leader` stands for. `shortenings` maps some sounds to shorter
// ones that they count as.
pub fn NameFinder.add(edit self, sound: Str, leader: Str, shortenings: Map<Text, Text>) {
  position = @by_leader.get_or_insert(leader, @names.size)
  if position == @names.size { @names.push(Name { leader }) }
  edit name = @names[position]
  letters = sound.char_list()
  name.front.add(letters[0])
  name.back.add(letters[letters.size - 1])

  var forms = Set<Text>.of([sound])
  for long, short in shortenings {
    for (cut, _) in unicode.char_indices(long) {
      if cut == 0 { continue }
      if sound.starts_with(long[cut..]) {
        name.front.extend((long + short).char_list())
        forms.extend(forms.filter_map(form => short + try form.strip_prefix(long[cut..])))
      }

      if sound.ends_with(long[..cut]) {
        name.back.extend((long + short).char_list())
        forms.extend(forms.filter_map(form => (try form.strip_suffix(long[..cut])) + short))
      }
    }
  }

  for form in forms { @add_form(form, position) }
}

fn NameFinder.add_form(edit self, form: Str, name: Size) {
  var node: Size = 0
  for byte in form.bytes {
    if @forms[node].child(byte) is some(child) {
      node = child
      continue
    }

    added = @forms.size
    @forms[node].bytes.push(byte)
    @forms[node].next.push(added)
    @forms.push(Node {})
    node = added
  }

  @forms[node].names.push_unique(name)
}

// ## Rewriting

// Rewrites the sounds of several words as one. A listed name among them is given by its leader. The
// other words are searched as they would be in one word, so Khalid has Ali in it here too.
pub fn NameFinder.rewrite_parts(self, sounds: [Text]) -> Text {
  var whole = "", places = List<Place>()
  for sound in sounds {
    at = whole.size
    if @by_leader.get(sound) is some(name) {
      places.push(Place { name, start: at, end: at, core_start: at, core_end: at })
      continue
    }

    whole.add(sound)
    places.extend(likeliest_cuts(@places_in(whole, at), 1).flatten())
  }

  @rewrite(whole, places)
}

// Rewrites one word for each of up to `most` ways to find listed names in it, likeliest first.
pub fn NameFinder.rewrite_word(self, sound: Str, most: Size) -> List<Text> {
  likeliest_cuts(@places_in(sound, 0), most).map(places => @rewrite(sound, places))
}

fn NameFinder.rewrite(self, sound: Str, places: [Place]) -> Text {
  var rewritten = "", done = 0
  for at, place in places {
    name = @names[place.name]
    between = trim_end(@after(places[..at], sound[done..place.core_start]), name.front)
    if not between.is_empty() { rewritten.add("{between}-") }
    rewritten.add("{name.leader}+")
    done = place.core_end
  }

  rewritten + @after(places, sound[done..])
}

// Returns what's left of some letters that follow the last of `places`.
fn NameFinder.after(self, places: [Place], letters: Str) -> Str {
  from letters

  previous = places.last() else return letters
  trim_start(letters, @names[previous.name].back)
}

fn trim_start(text: Str, letters: Set<Char>) -> Str {
  from text

  var rest = text
  while rest.decode_char(0) is some((char, size)) and letters.has(char) { rest = rest[size..] }

  rest
}

fn trim_end(text: Str, letters: Set<Char>) -> Str {
  from text

  var rest = text
  while rest.next_back() is some(char) {
    if not letters.has(char) { return text[..rest.size + char.utf8_size()] }
  }

  rest
}

// ## Finding names

// Where a name is in a word, in bytes. Its core is the part that a neighbouring name can't share.
data Place { name: Size, start: Size, end: Size, core_start: Size, core_end: Size }

fn NameFinder.place_of(self, name: Size, sound: Str, start: Size, end: Size) -> Place {
  core_start = end - trim_start(sound[start..end], @names[name].front).size
  core_end = core_start + trim_end(sound[core_start..end], @names[name].back).size
  Place { name, start, end, core_start, core_end }
}

fn Place.has_core_of(self, other: Place) -> Bool {
  (@name, @core_start, @core_end) == (other.name, other.core_start, other.core_end)
}

fn Place.can_precede(self, next: Place) -> Bool {
  @start < next.start and @core_end <= next.core_start and @end < next.end
}

// Returns the places from the offset `first` on, in the order that they start.
fn NameFinder.places_in(self, sound: Str, first: Size) -> List<Place> {
  var places = List<Place>()
  for start in first..sound.size {
    var node: Size = 0
    for end in start + 1..=sound.size {
      node = @forms[node].child(sound[end - 1]) else break
      for name in @forms[node].names {
        place = @place_of(name, sound, start, end)

        // Cali has Ali in it, but is only one name.
        if edit places.last_where(other => other.has_core_of(place)) is some(same) {
          same.end = max(same.end, end)
        } else {
          places.push(place)
        }
      }
    }
  }

  places
}

// ## Choosing among them

// A way to cut up a word as far as one of its places. A long name is less likely to be there by
// chance.
data Step { place: Size, previous: Size?, likelihood: Int }

// Returns the places in each of the `most` likeliest cuts, of which a word with no name in
// it has none. A name is only left out for another that overlaps it, which may be the real one:
// Aminali could be Amina Ali, Amin Ali or Amina Li.
fn likeliest_cuts(places: [Place], most: Size) -> List<List<Place>> {
  var steps = List<Step>()
  for at, place in places {
    likelihood = (place.end - place.start).pow(2)
    if not places[..at].any(earlier => earlier.end <= place.start) {
      steps.push(Step { place: at, previous: none, likelihood })
    }

    for previous in steps_before(place, places[..at], steps, most) {
      steps.push(Step { place: at, previous, likelihood: steps[previous].likelihood + likelihood })
    }
  }

  steps_before(none, places, steps, most).map(last => {
    var chosen = List<Place>(), next: Size? = last
    while next is some(at) {
      chosen.push(places[steps[at].place])
      next = steps[at].previous
    }

    chosen.reversed()
  })
}

// Returns the positions of the likeliest steps that can lead to `next`, or to the end of the word.
fn steps_before(next: Place?, places: [Place], steps: [Step], most: Size) -> List<Size> {
  // The last name that's clear of `next` has to be taken, or overlapped by one that is.
  reach = places.last_where(place => next is not some(later) or place.end <= later.start)?.start
  first = places.find_where(place => place.end > (reach else 0)) else return []
  var found = List<Size>()
  for at in steps.partition_point(step => step.place < first)..steps.size {
    place = places.get(steps[at].place) else break
    if place.end > (reach else 0) and (next is not some(later) or place.can_precede(later)) {
      found.push(at)
    }
  }

  found.sort_by(at => -steps[at].likelihood)
  found.truncate(most)
  found
}
