test "groups are what relabeling a list gives" (moves: List<(u8, u8)>) {
  var groups = Groups<Int>(), labels = List.filled_by(12, n => n)
  for (first, second) in moves {
    (a, b) = (Int(first) % 12, Int(second) % 12)
    groups.move(a, b)
    labels = labels.map(label => if label == labels[a] { labels[b] } else { label })
  }

  for a in 0..12 {
    expect labels.find(labels[a]) == groups.lowest(a)
    expect groups.size_of(a) == labels.count(label => label == labels[a])
    for b in 0..12 {
      expect (groups.leader(a) == groups.leader(b)) == (labels[a] == labels[b])
    }
  }
}
