// The store's keys in order, for finding the records under a prefix and the changes to them.
//
// A removed record's key has to stay, since its removal is a change. In a plain sorted map, each
// scan of a queue would then pass over every job that it ever had. So this is a balanced tree (an
// AA tree) whose nodes sum up their subtrees, and a search skips those with nothing for it.

// `version` is the number of the last commit that wrote the key, and `exists` is false if that
// removed its record.
pub data Stamp { version: Size = 0, exists: Bool = false }

type Tree = empty | node(Node)

// `summary` has the latest version in this subtree, and whether any of its records exist.
type Node {
  key: Text,
  stamp: Stamp,
  summary: Stamp,
  level: Size = 1,
  left: Tree = :empty,
  right: Tree = :empty,
}

pub type KeyIndex { root: Tree = :empty }

pub fn KeyIndex.new() -> KeyIndex { KeyIndex {} }

pub fn KeyIndex.put(edit self, key: Str, stamp: Stamp) { @root.put(key, stamp) }

// Returns the keys under the prefix that have a record, in order.
pub fn KeyIndex.existing(self, prefix: Str) -> List<Text> {
  var keys = List<Text>()
  @root.add_existing(prefix, edit keys)
  keys
}

// Returns the first key under the prefix, other than those in `skipped`, that was written after
// commit number `since`.
pub fn KeyIndex.first_change(self, prefix: Str, since: Size, skipped: Set<Text>) -> Text? {
  @root.first_change(prefix, since, skipped)
}

fn Tree.add_existing(self, prefix: Str, edit keys: List<Text>) {
  :node(node) = self else return
  if not node.summary.exists { return }

  if may_have_before(prefix, node.key) { node.left.add_existing(prefix, edit keys) }
  if node.stamp.exists and node.key.starts_with(prefix) { keys.push(node.key) }
  if may_have_after(prefix, node.key) { node.right.add_existing(prefix, edit keys) }
}

fn Tree.first_change(self, prefix: Str, since: Size, skipped: Set<Text>) -> Text? {
  :node(node) = self else return none
  if node.summary.version <= since { return none }

  if may_have_before(prefix, node.key) {
    if node.left.first_change(prefix, since, skipped) is some(key) { return key }
  }

  if node.stamp.version > since and node.key.starts_with(prefix) and not skipped.has(node.key) {
    return node.key
  }

  if may_have_after(prefix, node.key) {
    node.right.first_change(prefix, since, skipped)
  } else {
    none
  }
}

// The keys under a prefix are next to each other, and the prefix itself would be the first.
fn may_have_before(prefix: Str, key: Str) -> Bool { prefix < key }

fn may_have_after(prefix: Str, key: Str) -> Bool { key < prefix or key.starts_with(prefix) }

fn Tree.put(edit self, key: Str, stamp: Stamp) {
  :node(node) = edit self else {
    self = :node(Node { key, stamp, summary: stamp })
    return
  }

  if key < node.key {
    node.left.put(key, stamp)
  } else if node.key < key {
    node.right.put(key, stamp)
  } else {
    node.stamp = stamp
  }

  node.sum_up()
  node.rebalance()
}

// A left child has to be a level below its parent, and so does a right child's right child.
fn Node.rebalance(edit self) {
  if @left.level() == @level { @rotate_right() }
  if @right is :node(right) and right.right.level() == @level {
    @rotate_left()
    @level += 1
  }
}

fn Node.rotate_right(edit self) {
  :node(child) = replace(edit @left, :empty) else panic("the left child has a level")
  var parent = replace(edit self, child)
  parent.left = replace(edit @right, :empty)
  parent.sum_up()
  @right = :node(parent)
  @sum_up()
}

fn Node.rotate_left(edit self) {
  :node(child) = replace(edit @right, :empty) else panic("the right child has a level")
  var parent = replace(edit self, child)
  parent.right = replace(edit @left, :empty)
  parent.sum_up()
  @left = :node(parent)
  @sum_up()
}

fn Node.sum_up(edit self) {
  (left, right) = (@left.summary(), @right.summary())
  @summary = Stamp {
    version: max(@stamp.version, max(left.version, right.version)),
    exists: @stamp.exists or left.exists or right.exists,
  }
}

fn Tree.summary(self) -> Stamp {
  if self is :node(node) { node.summary } else { Stamp {} }
}

fn Tree.level(self) -> Size {
  if self is :node(node) { node.level } else { 0 }
}
