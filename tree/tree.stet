// A document, as fragments in pages. Each change leaves every page within its limits.
//
// This file says what each change does. The steps that they're made of are in the module's parts,
// and so is all of the reading.

import ../device { Device }
import ../storage/errors { StorageError }
import ../storage/log { Log }
import ../storage/pager { Options, Pager }
import ./audit
import ./balance
import ./cut
import ./document
import ./fragment { Fragment, Kind, Role, Run }
import ./layout { Layout }
import ./nodes { Node, NodeId, Place, Refusal, Visit }
import ./outline { Mark, entry_mark }
import ./pages { Pages, Version, root_id, root_page }
import ./scan { Entry, list_entries, scan }

part editing
part long_texts
part reading
part reviving
part searching

pub type Tree {
  pages: Pages,

  // The storage failure that stopped a change. The draft is then of no use until it's rolled back.
  interruption: StorageError? = none,
}
  // Only a commit or a checkpoint writes to the disk, unless a walk's visitor does.
  claim every pub method except [commit, checkpoint, walk] { is_only_drafting() }
  // If a change or a request to publish fails, either it has changed nothing or the amendment can't
  // be committed. After a storage failure it's always the second, whatever is asked next.
  claim every pub method except [
    commit,
    roll_back,
    checkpoint,
    editions,
    walk,
    node,
    children,
    parent,
    audit,
    audit_as_at,
  ] {
    (if fails { @is_safe_after_failure(old self) })
      and (if fails StorageError or old @interruption is not none { @interruption is not none })
  }

pub fn Tree.open(options: Options) -> Tree { Tree { pages: Pages.open(options) } }

pub fn Tree.commit(edit self) {
  claim Log.append.calls.size <= 1
  claim if succeeds { Pager.commit returned _ }
  claim if old @interruption is not none { fails and Pager.commit never called }

  // What's now committed is the amended document. After a failure this store keeps the earlier
  // one, though with :in_doubt the disk may have either.
  spec was = (old @pages).layout()
  claim if succeeds and was.is_sound([]) {
    @pages.layout().keeps_document_of(was, [])
      and @pages.layout().committed().keeps_document_of(was, [])
  }

  claim if fails { @pages.layout().committed().has_pages_of(was.committed()) }

  if @interruption is some(failure) { fail failure }
  @pages.commit()
  proof if was.is_sound([]) { layout.goes_by_pages(was, @pages.layout()) }
}

pub fn Tree.roll_back(edit self) {
  claim identical(@pages.layout(), (old @pages).layout().committed())
  claim @pages.pending.date is none

  @pages.roll_back()
  @interruption = none
}

pub fn Tree.checkpoint(edit self) { @pages.checkpoint() }

// Nothing has been committed, or written to the disk.
spec fn is_only_drafting() -> Bool { Pager.commit never called and Device.write never called }

// Either the draft is as it was, or it can't be committed.
spec fn Tree.is_safe_after_failure(self, was: Tree) -> Bool {
  @pages.is_unchanged_from(was.pages) or @interruption is not none
}

// A page couldn't be read, or there are none left, or something had already gone wrong. A change
// claims this to rule out any other `StorageError`.
spec fn Tree.has_cause_for(self, failure: StorageError) -> Bool {
  Pager.read failed _ or failure == :full or @pages.is_broken() or @interruption is not none
}

// Runs the whole of a change, and remembers a storage failure, in case the caller catches it and
// carries on.
fn Tree.change<T>(edit self, work: fn(edit Tree) -> T fails Refusal | StorageError) -> T {
  work(edit self) catch StorageError(failure) {
    @interruption = failure
    fail failure
  }
}

fn Tree.check_is_usable(self) {
  if @pages.is_broken() { fail StorageError.needs_reopening }
  if @interruption is some(failure) { fail failure }
}

pub fn Tree.insert(edit self, place: Place, kind: Kind, text: Str) -> NodeId {
  claim if fails StorageError(failure) { (old self).has_cause_for(failure) }

  spec was = (old @pages).layout()
  claim if @pages.is_faithful() and was.is_sound([]) {
    fails StorageError
      or if document.refusal_of_place(was.document(), place) is some(refusal) {
        fails Refusal(given) and given == refusal and @pages.is_unchanged_from(old @pages)
      } else {
        succeeds
      }
  }

  // A node with a new id is at that place, all else is as it was, and each node has one place.
  claim if succeeds
      and @pages.is_faithful()
      and was.is_sound([])
      and document.has_text_for(was.document(), place) {
    node = document.new_node(Int(result), kind, text.bytes, text_limit(old @pages))
    @pages.layout().is_sound([])
      and Int(result) == was.next_id() < @pages.layout().next_id()
      and not document.has_id(was.document(), Int(result))
      and @pages.layout().document()
        == document.inserted(was.document(), document.index_of(was.document(), place), node)
  }

  proof if was.is_sound([]) and was.next_id() <= Int.max_value() {
    layout.knows_id(was, was.next_id())
  }

  NodeId(@change((edit tree) => {
    anchor = tree.find_anchor(place)
    gap = gap_for(edit tree.pages, place, anchor)
    if text.size <= text_limit(tree.pages) {
      add_entry(edit tree.pages, gap, :node, kind, text)
    } else {
      add_long_node(edit tree.pages, gap, kind, text)
    }
  }))
}

// Only the part of the branch that's in its top node's page is moved. The rest follows its proxies.
pub fn Tree.move(edit self, id: NodeId, place: Place) {
  claim if fails StorageError(failure) { (old self).has_cause_for(failure) }

  // A move that's refused has changed no page.
  claim if fails Refusal {
    Pager.change never called and Pager.put never called and Pager.discard never called
  }

  // It's refused just when the document says that it should be, and for that reason.
  spec was = (old @pages).layout()
  claim if @pages.is_faithful() and was.is_sound([]) {
    fails StorageError
      or if document.refusal_of_move(was.document(), id, place) is some(refusal) {
        fails Refusal(given) and given == refusal
      } else {
        succeeds
      }
  }

  // The branch is now at that place, all else is as it was, and each node still has one place.
  claim if succeeds
      and @pages.is_faithful()
      and was.is_sound([])
      and document.has_text_for(document.without_branch(was.document(), Int(id)), place) {
    @pages.layout().is_sound([])
      and @pages.layout().document() == document.moved(was.document(), id, place)
  }

  @change((edit tree) => {
    found = tree.find_target(id)
    anchor = tree.find_anchor(place)
    if place == :before(id) or place == :after(id) { return }
    if is_within(edit tree.pages, anchor, found) { fail Refusal.inside_itself(id) }

    anchor_id = anchor.id()
    proof document.parts_with_branch(was.document(), Int(id), anchor_id)
    relocate(edit tree.pages, found, anchor_id, place)
  })
}

pub fn Tree.reword(edit self, id: NodeId, text: Str) {
  claim if fails StorageError(failure) { (old self).has_cause_for(failure) }

  spec was = (old @pages).layout()
  claim if @pages.is_faithful() and was.is_sound([]) {
    fails StorageError
      or if document.refusal_of_target(was.document(), id) is some(refusal) {
        fails Refusal(given) and given == refusal and @pages.is_unchanged_from(old @pages)
      } else {
        succeeds
      }
  }

  // The node has this text, with its id, kind, place and children, and all else is as it was.
  claim if succeeds
      and @pages.is_faithful()
      and was.is_sound([])
      and document.has_text_of(was.document(), Int(id)) {
    limit = text_limit(old @pages)
    @pages.layout().is_sound([])
      and document.reworded(was.document(), Int(id), text.bytes, was.next_id(), limit)
        == some(@pages.layout().document())
  }

  @change((edit tree) => {
    found = tree.find_target(id)

    // The old text goes first, so that the new one can have its pages.
    node = drop_long_text(edit tree.pages, found)
    if text.size <= text_limit(tree.pages) {
      rewrite_entry(edit tree.pages, node, :node, text)
    } else {
      give_long_text(edit tree.pages, node, text)
    }
  })
}

pub fn Tree.repeal(edit self, id: NodeId) {
  claim if fails StorageError(failure) { (old self).has_cause_for(failure) }

  spec was = (old @pages).layout()
  claim if @pages.is_faithful() and was.is_sound([]) {
    fails StorageError
      or if document.refusal_of_target(was.document(), id) is some(refusal) {
        fails Refusal(given) and given == refusal and @pages.is_unchanged_from(old @pages)
      } else {
        succeeds
      }
  }

  // The branch has gone, with its ids and pages, and all else is as it was.
  claim if succeeds and @pages.is_faithful() and was.is_sound([]) {
    @pages.layout().is_sound([])
      and @pages.layout().next_id() == was.next_id()
      and @pages.layout().document() == document.without_branch(was.document(), Int(id))
  }

  @change((edit tree) => {
    found = tree.find_target(id)
    branch = detach(edit tree.pages, found)
    forget_branch(edit tree.pages, branch)
  })
}

// Unlike the four changes above, this doesn't claim `has_cause_for`. It reads the archive, which
// can be found to be damaged though no `Pager.read` has failed.
pub fn Tree.revive(edit self, id: NodeId, as_at: Int, place: Place) {
  claim if fails Refusal { @pages.is_unchanged_from(old @pages) }

  // Once the branch has been read, it's refused just when one of its ids already has a place.
  spec was = (old @pages).layout()
  claim if @pages.is_faithful() and was.is_sound([]) {
    fails StorageError or every list_entries() returned entries {
      if document.could_be_branch(entries, was.next_id()) {
        succeeds == not document.has_any_of(was.document(), entries)
      }
    }
  }

  // What was read from the edition is at that place, with its ids, and all else is as it was.
  claim if succeeds
      and @pages.is_faithful()
      and was.is_sound([])
      and document.has_text_for(was.document(), place) {
    document.refusal_of_place(was.document(), place) is none
      and any list_entries() returned entries {
        if document.could_be_branch(entries, was.next_id()) {
          at = document.index_of(was.document(), place)
          @pages.layout().is_sound([])
            and @pages.layout().next_id() == was.next_id()
            and @pages.layout().document()
              == document.inserted(was.document(), at, document.outline_of(entries))
        }
      }
  }

  @change((edit tree) => {
    version = tree.version_as_at(as_at)
    top = tree.find(id, version)
    anchor = tree.find_anchor(place)

    // This comes first to save reading the branch, which may be the whole library.
    if tree.pages.home_of_issued_id(Int(id)) is not none { fail Refusal.not_repealed(id) }
    entries = list_entries(edit tree.pages, version, top.content, top.branch())
    if first_in_force(edit tree.pages, entries) is some(other) {
      fail Refusal.not_repealed(NodeId(other))
    }

    gap = gap_for(edit tree.pages, place, anchor)
    restore_branch(edit tree.pages, gap, entries)
  })
}

// This reads the archive too, so it doesn't claim `has_cause_for` either.
pub fn Tree.publish(edit self, date: Int) {
  // The first request that isn't refused is the one that counts.
  claim if succeeds {
    old @pages.pending.date is none and @pages.pending.date == date
  }

  claim if fails Refusal {
    @pages.is_unchanged_from(old @pages) and @pages.pending.date == old @pages.pending.date
  }

  spec was = (old @pages).layout()
  claim if succeeds and @pages.is_faithful() and was.is_sound([]) {
    @pages.layout().keeps_document_of(was, [])
  }

  @change((edit tree) => {
    tree.check_is_usable()
    if tree.pages.pending.date is some(first) { fail Refusal.already_publishing(first) }
    if tree.pages.latest_edition() is some(last) and date <= last {
      fail Refusal.not_after_last_edition(last)
    }

    tree.pages.publish(date)
  })
}
