// What the publisher has been told, which a disk has to hold whatever has failed since.

import random { Rng }
import statutes { StorageError, Store }
import ./model { Model, contents }

pub data Promised {
  committed: Model = Model {},
  in_doubt: Model? = none,

  // Rot may drop the last amendment, until a checkpoint or an opening has finished.
  without_last: Model? = none,
  has_rot: Bool = false,
}

// Makes a random amendment, and notes what the store says of it. Any failure is passed on.
pub fn Promised.amend(edit self, edit store: Store, edit rng: Rng) {
  var amended = copy @committed
  amended.commit_at_random(edit store, edit rng) catch StorageError(:in_doubt) {
    @in_doubt = amended
    fail StorageError.in_doubt
  }

  if amended != @committed { @without_last = replace(edit @committed, amended) }
}

// Expects a store that's just been opened to be as promised, and to pass its audit.
pub fn Promised.expect_kept(self, edit store: Store, has_rot: Bool = false) {
  found = @read_back(edit store, has_rot)
  expect_audit(edit store, found)
}

// Does the same, and from then on holds the disk to whichever outcome it had.
pub fn Promised.settle(edit self, edit store: Store) {
  found = @read_back(edit store, @has_rot)
  self = Promised { committed: found, has_rot: @has_rot }
  expect_audit(edit store, @committed)
}

fn Promised.read_back(self, edit store: Store, has_rot: Bool) -> Model {
  found = contents(edit store)
  expect found == @committed or found == @in_doubt or (has_rot and found == @without_last)
  found
}

fn expect_audit(edit store: Store, found: Model) {
  census = store.audit()
  expect census.nodes == found.lines.size
}
