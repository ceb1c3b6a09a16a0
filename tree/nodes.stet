// The types that the package's users see.

import ./fragment { Kind }

// A node keeps its id when it's moved, and when the store is reopened. Once an amendment has been
// committed, its ids are never given to other nodes.
pub type NodeId = distinct Int

// Where a node is to go.
pub type Place = first_in(NodeId) | last_in(NodeId) | before(NodeId) | after(NodeId)

pub data Node { id: NodeId, kind: Kind, text: Text }

// A node that a walk has come to. The walk's first node has a depth of 0.
pub data Visit { id: NodeId, kind: Kind, text: Str, depth: Int }

// A request that makes no sense, and so has changed nothing.
pub type Refusal =
  | no_such_node(NodeId)
  | beside_root
  | root_is_fixed
  | inside_itself(NodeId)
  | not_after_last_edition(Int)  // This is the last edition's date.
  | already_publishing(Int)      // This is the date that the amendment has asked for already.
  | no_edition(Int)              // None is dated this or earlier.
  | not_repealed(NodeId)         // This node of a branch to be revived is in the present law.

Refusal is Shown {
  fn text(self) -> Text {
    match self {
      :no_such_node(id) => "there's no node {Int(id)}"
      :beside_root => "the root can't have siblings"
      :root_is_fixed => "the root can't be moved, reworded or repealed"
      :inside_itself(id) => "node {Int(id)} can't be moved inside itself"
      :not_after_last_edition(date) => "an edition has to be dated later than the last, {date}"
      :already_publishing(date) => "this amendment is already publishing an edition, {date}"
      :no_edition(date) => "there's no edition dated {date} or earlier"
      :not_repealed(id) => "node {Int(id)} is in the present law, so it can't be revived"
    }
  }
}
