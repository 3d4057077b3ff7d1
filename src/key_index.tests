import random

// Short keys of few letters, so that many are equal or begin with one another.
fn random_key(edit rng: random.Rng) -> Text {
  letters: List<Text> = ["/", "a", "b", "é"]
  List.filled_by(rng.below(5), _ => copy letters[rng.below(letters.size)]).join("")
}

// Returns every stamp in the tree. Searches are only quick if each summary is exact.
fn Tree.checked_stamps(self) -> List<Stamp> {
  :node(node) = self else return []
  stamps = node.left.checked_stamps() + [node.stamp] + node.right.checked_stamps()
  expect stamps.map(stamp => stamp.version).max() == node.summary.version
  expect stamps.any(stamp => stamp.exists) == node.summary.exists
  stamps
}

fn Tree.height(self) -> Int {
  if self is :node(node) { 1 + max(node.left.height(), node.right.height()) } else { 0 }
}

test "searches find what a look at every key finds" (seed: u64) {
  var rng = random.new(seed), index = KeyIndex.new(), stamps = Map<Text, Stamp>()
  for version in 0..60 {
    written = random_key(edit rng)
    stamps[written] = Stamp { version, exists: rng.below(2) == 0 }
    index.put(written, stamps[written])
    expect index.root.checked_stamps().size == stamps.size

    prefix = random_key(edit rng).first_bytes(rng.below(4))
    under = stamps.keys().filter(key => key.starts_with(prefix)).sorted()
    expect index.existing(prefix) == under.filter(key => stamps[key].exists)

    since = rng.below(version + 1)
    skipped = Set.of(under.filter(_ => rng.below(4) == 0))
    expect index.first_change(prefix, since, skipped)
      == under.first_where(key => stamps[key].version > since and not skipped.has(key))
  }
}

test "the tree stays shallow, in whatever order its keys come" {
  stride = each(1, 1022, 389)
  var index = KeyIndex.new()
  for i in 0..1023 {
    index.put((i * stride % 1023).zero_pad(4), Stamp { exists: true })
  }

  expect index.existing("").size == 1023 and index.root.height() <= 20
}
