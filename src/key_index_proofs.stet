// The terms and lemmas that the proofs in key_index.stet use along the way.
part of key_index

spec fn Tree.get(self, key: Text) -> Stamp? {
  :node(node) = self else return none
  if key < node.key {
    node.left.get(key)
  } else if node.key < key {
    node.right.get(key)
  } else {
    node.stamp
  }
}

// Its keys are in order, and no summary hides a record or a change.
spec fn Tree.is_valid(self) -> Bool {
  :node(node) = self else return true
  node.left.is_valid()
    and node.right.is_valid()
    and (every key: Text { node.left.get(key) is none or key < node.key })
    and (every key: Text { node.right.get(key) is none or node.key < key })
    and node.summary.includes(node.stamp)
    and node.summary.includes(node.left.summary())
    and node.summary.includes(node.right.summary())
}

spec fn Stamp.includes(self, other: Stamp) -> Bool {
  other.version <= @version and (@exists or not other.exists)
}

proof fn summary_includes(tree: Tree, key: Text) {
  require tree.is_valid()
  claim if tree.get(key) is some(stamp) { tree.summary().includes(stamp) }

  if tree is :node(node) {
    summary_includes(node.left, key)
    summary_includes(node.right, key)
  }
}

proof fn prefix_has_no_gap(prefix: [u8], key: [u8], later: [u8]) {
  require later.starts_with(prefix), key.less(later)
  claim key.less(prefix) or key.starts_with(prefix)

  if not prefix.is_empty() and not key.is_empty() and key[0] == prefix[0] {
    prefix_has_no_gap(prefix[1..], key[1..], later[1..])
  }
}
