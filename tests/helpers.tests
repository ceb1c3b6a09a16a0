import statutes { NodeId, Store, root }

// A branch on one line, as in "Act(s1(a b) s2)".
pub fn outline(edit store: Store, id: NodeId = root, as_at: Int? = none) -> Text {
  var line = "", last_depth = 0
  store.walk(id, node => {
    if node.depth > last_depth {
      line.add("(")
    } else if node.depth > 0 {
      line.add(")".repeat(last_depth - node.depth) + " ")
    }

    line.add(node.text)
    last_depth = node.depth
  }, as_at: as_at)

  line + ")".repeat(last_depth)
}

pub fn publish(edit store: Store, date: Int) { store.amend((edit draft) => draft.publish(date)) }
