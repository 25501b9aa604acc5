// Turns the lines of a list into groups that keep no trace of how the lines were written.
import graph

// Lines that share a member become one group. The groups are sorted, and so are the members of
// each.
pub fn merged(lines: [List<Text>]) -> List<List<Text>> {
  members = Set.of(lines.flat_map(line => line)).keys().sorted()
  var sets = graph.UnionFind()
  for line in lines {
    positions = line.map(member => members.partition_point(other => other < member))
    for position in positions { _ = sets.union(positions[0], position) }
  }

  var by_root = Map<Size, List<Text>>()
  for position, member in members { by_root.get_or_insert(sets.find(position), []).push(member) }

  by_root.values()
}

// Maps each member of a group to its first, which stands for it.
pub fn leaders(groups: [List<Text>]) -> Map<Text, Text> {
  Map.of_pairs(groups.flat_map(group => group.map(member => (member, group[0]))))
}

expect merged([["q", "k"], ["w", "v"], ["k", "c", "k"]]) == [["c", "k", "q"], ["v", "w"]]
