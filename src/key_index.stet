// The store's keys in order, for finding the records under a prefix and the changes to them.
//
// A removed record's key has to stay, since its removal is a change. In a plain sorted map, each
// scan of a queue would then pass over every job that it ever had. So this is a balanced tree (an
// AA tree) whose nodes sum up their subtrees, and a search skips those with nothing for it.
part key_index_proofs

// `version` is the number of the last commit that wrote the key, and `exists` is false if that
// removed its record.
pub data Stamp { version: Size = 0, exists: Bool = false }

type Tree = empty | node(Node)

// `summary` has the latest version in this subtree, and whether any of its records exist.
type Node {
  key: Text,
  stamp: Stamp,
  summary: Stamp,
  level: Size = 1,
  left: Tree = :empty,
  right: Tree = :empty,
}

pub type KeyIndex { root: Tree = :empty }
  claim @root.is_valid()

pub spec fn KeyIndex.get(self, key: Text) -> Stamp { @root.get(key) else Stamp {} }

pub fn KeyIndex.new() -> KeyIndex {
  claim every key: Text { result.get(key) == Stamp {} }

  KeyIndex {}
}

pub fn KeyIndex.put(edit self, key: Text, stamp: Stamp) {
  claim every other: Text {
    @get(other) == if other == key { stamp } else { (old self).get(other) }
  }

  @root.put(key, stamp)
}

// Returns the keys under the prefix that have a record, in order.
pub fn KeyIndex.existing(self, prefix: Str) -> List<Text> {
  claim every key: Text {
    result.has(key) == (key.starts_with(prefix) and @get(key).exists)
  }

  var keys = List<Text>()
  @root.add_existing(prefix, edit keys)
  keys
}

// Returns the first key under the prefix, other than those in `skipped`, that was written after
// commit number `since`.
pub fn KeyIndex.first_change(self, prefix: Str, since: Size, skipped: Set<Text>) -> Text? {
  claim if result is some(key) { is_change(key, @get(key), prefix, since, skipped) }
  claim every key: Text {
    if is_change(key, @get(key), prefix, since, skipped) { result is some(first) and first <= key }
  }

  @root.first_change(prefix, since, skipped)
}

pub spec fn is_change(
  key: Text,
  stamp: Stamp,
  prefix: Str,
  since: Size,
  skipped: Set<Text>,
) -> Bool {
  stamp.version > since and key.starts_with(prefix) and not skipped.has(key)
}

fn Tree.add_existing(self, prefix: Str, edit keys: List<Text>) {
  proved require @is_valid()
  claim every key: Text {
    keys.has(key)
      == ((old keys).has(key)
        or (key.starts_with(prefix) and @get(key) is some(stamp) and stamp.exists))
  }

  prove every key: Text {
    if @get(key) is some(stamp) { @summary().includes(stamp) }
  } by {
    summary_includes(self, key)
  }

  :node(node) = self else return
  if not node.summary.exists { return }

  if may_have_before(prefix, node.key) { node.left.add_existing(prefix, edit keys) }
  if node.stamp.exists and node.key.starts_with(prefix) { keys.push(node.key) }
  if may_have_after(prefix, node.key) { node.right.add_existing(prefix, edit keys) }
}

fn Tree.first_change(self, prefix: Str, since: Size, skipped: Set<Text>) -> Text? {
  proved require @is_valid()
  claim if result is some(key) {
    @get(key) is some(stamp) and is_change(key, stamp, prefix, since, skipped)
  }

  claim every key: Text {
    if @get(key) is some(stamp) and is_change(key, stamp, prefix, since, skipped) {
      result is some(first) and first <= key
    }
  }

  prove every key: Text {
    if @get(key) is some(stamp) { @summary().includes(stamp) }
  } by {
    summary_includes(self, key)
  }

  :node(node) = self else return none
  if node.summary.version <= since { return none }

  if may_have_before(prefix, node.key) {
    if node.left.first_change(prefix, since, skipped) is some(key) { return key }
  }

  if node.stamp.version > since and node.key.starts_with(prefix) and not skipped.has(node.key) {
    return node.key
  }

  if may_have_after(prefix, node.key) {
    node.right.first_change(prefix, since, skipped)
  } else {
    none
  }
}

// The keys under a prefix are next to each other, and the prefix itself would be the first.
fn may_have_before(prefix: Str, key: Str) -> Bool {
  claim every other: Text {
    if other.starts_with(prefix) and other < key { result }
  }

  prove every other: Text {
    if other.starts_with(prefix) { not other < prefix }
  }

  prefix < key
}

fn may_have_after(prefix: Str, key: Str) -> Bool {
  claim every other: Text {
    if other.starts_with(prefix) and key < other { result }
  }

  prove every other: Text {
    if other.starts_with(prefix) and key < other { key < prefix or key.starts_with(prefix) }
  } by {
    prefix_has_no_gap(prefix.bytes, key.bytes, other.bytes)
  }

  key < prefix or key.starts_with(prefix)
}

fn Tree.put(edit self, key: Text, stamp: Stamp) {
  proved require @is_valid()
  claim @is_valid()
  claim every other: Text {
    @get(other) == if other == key { some(stamp) } else { (old self).get(other) }
  }

  :node(node) = edit self else {
    self = :node(Node { key, stamp, summary: stamp })
    return
  }

  if key < node.key {
    node.left.put(key, stamp)
  } else if node.key < key {
    node.right.put(key, stamp)
  } else {
    node.stamp = stamp
  }

  node.sum_up()
  node.rebalance()
}

// A left child has to be a level below its parent, and so does a right child's right child.
fn Node.rebalance(edit self) {
  proved require Tree.node(self).is_valid()
  claim Tree.node(self).is_valid()
  claim every key: Text { Tree.node(self).get(key) == Tree.node(old self).get(key) }

  if @left.level() == @level { @rotate_right() }
  if @right is :node(right) and right.right.level() == @level {
    @rotate_left()
    @level += 1
  }
}

fn Node.rotate_right(edit self) {
  proved require Tree.node(self).is_valid()
  claim Tree.node(self).is_valid()
  claim every key: Text { Tree.node(self).get(key) == Tree.node(old self).get(key) }

  :node(child) = replace(edit @left, :empty) else panic("the left child has a level")
  var parent = replace(edit self, child)
  parent.left = replace(edit @right, :empty)
  parent.sum_up()
  @right = :node(parent)
  @sum_up()
}

fn Node.rotate_left(edit self) {
  proved require Tree.node(self).is_valid()
  claim Tree.node(self).is_valid()
  claim every key: Text { Tree.node(self).get(key) == Tree.node(old self).get(key) }

  :node(child) = replace(edit @right, :empty) else panic("the right child has a level")
  var parent = replace(edit self, child)
  parent.right = replace(edit @left, :empty)
  parent.sum_up()
  @left = :node(parent)
  @sum_up()
}

fn Node.sum_up(edit self) {
  (left, right) = (@left.summary(), @right.summary())
  @summary = Stamp {
    version: max(@stamp.version, max(left.version, right.version)),
    exists: @stamp.exists or left.exists or right.exists,
  }
}

fn Tree.summary(self) -> Stamp {
  if self is :node(node) { node.summary } else { Stamp {} }
}

fn Tree.level(self) -> Size {
  if self is :node(node) { node.level } else { 0 }
}
