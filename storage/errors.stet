import ../device { Address }

// Something is wrong with the disk, or with the store's hold on it.
pub type StorageError =
  | disk_failed       // Nothing was committed.
  | in_doubt          // The disk failed during a commit. Reopen the store to see if it took effect.
  | needs_reopening   // An earlier write failed.
  | superseded        // The disk has been opened again, by another Store.
  | wrong_disk        // This isn't the disk that the Store opened.
  | wrong_block_size  // The disk was written with blocks of another size. It hasn't been changed.
  | damaged(Address)  // This block doesn't hold what was written to it.
  | full              // All 2^32 pages are in use.

StorageError is Shown {
  fn text(self) -> Text {
    match self {
      :disk_failed => "the disk failed"
      :in_doubt => "the disk failed during a commit, which may or may not have taken effect"
      :needs_reopening => "the store has to be reopened, since a write failed"
      :superseded => "the disk has been opened by another store"
      :wrong_disk => "the store is being used with a disk that isn't its own"
      :wrong_block_size => "the disk was written with blocks of another size"
      :damaged(address) => "block {address.index} of the {address.area.name} area is damaged"
      :full => "the store has no page numbers left"
    }
  }
}
