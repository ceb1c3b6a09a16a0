import statutes { Amendment, NodeId, Place, Refusal }

// Revives a branch, whichever of its nodes are in the present law.
pub fn restore(edit draft: Amendment, top: NodeId, date: Int, place: Place) {
  var ids = List<NodeId>()
  draft.walk(top, node => ids.push(node.id), as_at: date)
  for id in ids {
    draft.repeal(id) catch Refusal(:no_such_node(_)) {}
  }

  draft.revive(top, date, place)
}
