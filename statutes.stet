// A store for huge nested documents, which keeps them as page-sized subtrees and applies each
// amendment as one commit. Its disk is whatever provides the port in device.stet.

pub module

import ./storage/errors
import ./storage/pager
import ./tree/audit
import ./tree/fragment
import ./tree/nodes
import ./tree/pages
import ./tree/tree { Tree }
import ./device { Device }

pub type Census = audit.Census
pub type Flaw = audit.Flaw
pub type Kind = fragment.Kind
pub type Node = nodes.Node
pub type NodeId = nodes.NodeId
pub type Options = pager.Options
pub type Place = nodes.Place
pub type Refusal = nodes.Refusal
pub type StorageError = errors.StorageError
pub type Visit = nodes.Visit

// Every store has this node, which is a :collection with no text.
pub const root: NodeId = NodeId(pages.root_id)

pub unique type Store { amendment: Amendment }

// The changes that are being made in a call of `Store.amend`.
pub unique type Amendment { tree: Tree }

// Opens the store that's on the disk, or makes one if the disk is new. Do this again after a power
// cut. A Store that was opened earlier can't commit anything more. If the disk was written with
// another block size, this fails and writes nothing.
pub fn Store.open(options: Options = Options {}) -> Store fails StorageError uses Device {
  Store { amendment: Amendment { tree: Tree.open(options) } }
}

// Commits all the changes that `write` makes, or none of them. If this returns, they'll survive a
// power cut. If it fails they're absent, unless the failure is :in_doubt.
pub fn Store.amend<T, E>(
  edit self,
  write: fn(edit Amendment) -> T fails E | Refusal | StorageError,
) -> ignorable T fails E | Refusal | StorageError uses Device {
  claim Tree.commit.calls.size <= 1 except [write]
  claim if succeeds { Tree.commit returned _ } else { Tree.roll_back called }

  {
    answer = write(edit @amendment)
    @amendment.tree.commit()
    answer
  } catch e {
    @amendment.tree.roll_back()
    fail e
  }
}

pub fn Amendment.insert(edit self, place: Place, kind: Kind, text: Str) -> ignorable NodeId
    fails Refusal | StorageError uses Device {
  @tree.insert(place, kind, text)
}

// Moves a node with all that's under it. The cost depends on the part of the branch that's in the
// node's own page, and not on what's below that. Moving a node before or after itself leaves it
// where it is.
pub fn Amendment.move(edit self, id: NodeId, place: Place) fails Refusal | StorageError
    uses Device {
  @tree.move(id, place)
}

// Gives a node a new text. It keeps its id, kind, place and children.
pub fn Amendment.reword(edit self, id: NodeId, text: Str) fails Refusal | StorageError uses Device {
  @tree.reword(id, text)
}

// Removes a node and all that's under it.
pub fn Amendment.repeal(edit self, id: NodeId) fails Refusal | StorageError uses Device {
  @tree.repeal(id)
}

// Brings back a repealed node with its branch, ids included, as it stood in the latest edition
// that's dated `as_at` or earlier. No node of that branch may be in the present law.
pub fn Amendment.revive(edit self, id: NodeId, as_at: Int, place: Place)
    fails Refusal | StorageError uses Device {
  @tree.revive(id, as_at, place)
}

// Has the amendment publish an edition, which is the whole library as the amendment leaves it. That
// includes the changes that come after this call. The date has to be later than the last edition's.
pub fn Amendment.publish(edit self, date: Int) fails Refusal | StorageError uses Device {
  @tree.publish(date)
}

// The editions' dates, oldest first.
pub fn Store.editions(edit self) -> List<Int> fails StorageError uses Device {
  @amendment.editions()
}

// Visits a node and its descendants in the order of the document, down to `max_depth` levels below
// it. It stops if `visit` fails.
//
// With `as_at`, this and the next three read the latest edition that's dated then or earlier.
pub fn Store.walk<E>(
  edit self,
  id: NodeId,
  visit: fn(Visit) fails E | Refusal | StorageError,
  max_depth: Size? = none,
  as_at: Int? = none,
) fails E | Refusal | StorageError uses Device {
  @amendment.walk(id, visit, max_depth, as_at)
}

pub fn Store.node(edit self, id: NodeId, as_at: Int? = none) -> Node fails Refusal | StorageError
    uses Device {
  @amendment.node(id, as_at)
}

pub fn Store.children(edit self, id: NodeId, as_at: Int? = none) -> List<Node>
    fails Refusal | StorageError uses Device {
  @amendment.children(id, as_at)
}

// Returns none for the root.
pub fn Store.parent(edit self, id: NodeId, as_at: Int? = none) -> NodeId?
    fails Refusal | StorageError uses Device {
  @amendment.parent(id, as_at)
}

// An amendment can read in the same ways, and sees its own changes. Its own edition doesn't count
// until it commits.

pub fn Amendment.editions(edit self) -> List<Int> fails StorageError uses Device {
  @tree.editions()
}

pub fn Amendment.walk<E>(
  edit self,
  id: NodeId,
  visit: fn(Visit) fails E | Refusal | StorageError,
  max_depth: Size? = none,
  as_at: Int? = none,
) fails E | Refusal | StorageError uses Device {
  @tree.walk(id, max_depth else Int.max_value(), as_at, visit)
}

pub fn Amendment.node(edit self, id: NodeId, as_at: Int? = none) -> Node
    fails Refusal | StorageError uses Device {
  @tree.node(id, as_at)
}

pub fn Amendment.children(edit self, id: NodeId, as_at: Int? = none) -> List<Node>
    fails Refusal | StorageError uses Device {
  @tree.children(id, as_at)
}

pub fn Amendment.parent(edit self, id: NodeId, as_at: Int? = none) -> NodeId?
    fails Refusal | StorageError uses Device {
  @tree.parent(id, as_at)
}

// Checks the present law against the store's rules, and counts it. This reads all of its pages, and
// each other block whose damage could stop an amendment that isn't a revival.
pub fn Store.audit(edit self) -> Census fails Flaw | StorageError uses Device {
  @amendment.tree.audit()
}

// Does the same for the latest edition that's dated then or earlier.
pub fn Store.audit_as_at(edit self, date: Int) -> Census fails Flaw | Refusal | StorageError
    uses Device {
  @amendment.tree.audit_as_at(date)
}

// Empties the log, and frees the memory that its pages take. A commit does this when it needs to,
// so it's only worth calling after a very large amendment, or to make the next opening quick.
pub fn Store.checkpoint(edit self) fails StorageError uses Device { @amendment.tree.checkpoint() }
