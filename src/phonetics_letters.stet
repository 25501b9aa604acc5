// Chooses how each group of letters is written in a key, from what the groups hold and not from
// their order.
part of phonetics

// Maps each member of a group to the group's sound.
fn sounds_of_letters(letter_groups: [List<Text>]) -> Map<Text, Text> {
  singles = letter_groups.map(group => group.filter(member => member.char_count() == 1))
  plain_letters = groups.leaders(singles)
  clusters = letter_groups.map(group => {
    group
      .filter(member => member.char_count() > 1)
      .map(member => spelled_out(member, plain_letters))
  })

  var sounds = Map<Text, Text>()
  for at, group in letter_groups {
    others = (clusters[..at] + clusters[at + 1..]).flat_map(other => other)
    sound = choose_sound(singles[at].first(), clusters[at], others)
      else unicode.upper(group[0])  // Words are in lower case, so this is like no other letters.
    for member in group { sounds[member] = sound }
  }

  sounds
}

// Writes several letters one by one, so that ks comes out as qs does.
fn spelled_out(letters: Str, plain_letters: Map<Text, Text>) -> Text {
  without_doubles(letters.chars.map(char => plain_letters.get("{char}") else "{char}").join(""))
}

// A group is best written as a cluster of letters, since each of those can then be swapped too: x
// is written as ks, or Maksud would miss Maqsud. `own` and `others` are the clusters of this group
// and of the rest, spelled out.
fn choose_sound(letter: Text?, own: [Text], others: [Text]) -> Text? {
  // A letter that's needed to spell out a cluster has to stay as it is.
  if letter is some(needed) and (own + others).any(cluster => cluster.contains(needed)) {
    return needed
  }

  // Spelled out, ch would be another group's kh, so its own group is written as sh.
  usable = own.filter(cluster => {
    cluster.char_count() > 1
      and not others.any(other => other.char_count() > 1 and cluster.contains(other))
  })

  usable.min_by(cluster => cluster.size) else letter
}
