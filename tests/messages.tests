// What each failure prints.

import statutes { NodeId, Refusal, StorageError }
import statutes/device { Address }

fn refusal_text(refusal: Refusal) -> Text { "{refusal}" }

test refusal_text {
  :no_such_node(NodeId(7))   => "there's no node 7"
  :beside_root               => "the root can't have siblings"
  :root_is_fixed             => "the root can't be moved, reworded or repealed"
  :inside_itself(NodeId(7))  => "node 7 can't be moved inside itself"
  :not_after_last_edition(5) => "an edition has to be dated later than the last, 5"
  :already_publishing(5)     => "this amendment is already publishing an edition, 5"
  :no_edition(5)             => "there's no edition dated 5 or earlier"
  :not_repealed(NodeId(7))   => "node 7 is in the present law, so it can't be revived"
}

fn error_text(error: StorageError) -> Text { "{error}" }

const editions_block = Address { area: :editions, index: 3 }

test error_text {
  :disk_failed             => "the disk failed"
  :in_doubt                => "the disk failed during a commit, which may or may not have taken effect"
  :needs_reopening         => "the store has to be reopened, since a write failed"
  :superseded              => "the disk has been opened by another store"
  :wrong_disk              => "the store is being used with a disk that isn't its own"
  :wrong_block_size        => "the disk was written with blocks of another size"
  :damaged(editions_block) => "block 3 of the editions area is damaged"
  :full                    => "the store has no page numbers left"
}
