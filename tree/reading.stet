// Reads the present law, with the draft's changes, or an edition.

part of tree

// The latest edition that's dated then or earlier, or the present law if there's no date.
fn Tree.version_as_at(edit self, as_at: Int?) -> Version {
  date = as_at else return :present
  @check_is_usable()
  :edition(@pages.latest_edition(date) else fail Refusal.no_edition(date))
}

pub fn Tree.editions(edit self) -> List<Int> {
  @check_is_usable()
  @pages.edition_dates()
}

pub fn Tree.walk<E>(edit self, id: NodeId, max_depth: Int, as_at: Int?, visit: fn(Visit) fails E)
    fails E | Refusal | StorageError {
  version = @version_as_at(as_at)
  found = @find(id, version)
  var texts = TextReader.new(@pages, version, id)
  scan(edit @pages, version, found.content, found.branch(), (edit pages, content, at, depth) => {
    role = content.role(at)
    if not role.is_node { return role == :proxy }

    number = content.id(at)
    kind = content.kind(at)
    is_going_down = depth < max_depth
    if role == :long_node {
      text = texts.read(edit pages, content, at, is_going_down)
      visit(Visit { id: NodeId(number), kind, text, depth })
    } else {
      text = content.text(at).utf8() else panic("text is stored as it was given")
      visit(Visit { id: NodeId(number), kind, text, depth })
    }

    is_going_down
  })
}

pub fn Tree.node(edit self, id: NodeId, as_at: Int?) -> Node { @nodes_at_depth(id, 0, as_at)[0] }

pub fn Tree.children(edit self, id: NodeId, as_at: Int?) -> List<Node> {
  @nodes_at_depth(id, 1, as_at)
}

fn Tree.nodes_at_depth(edit self, id: NodeId, depth: Int, as_at: Int?) -> List<Node> {
  var nodes = List<Node>()
  @walk(id, depth, as_at, node => {
    if node.depth == depth {
      nodes.push(Node { id: node.id, kind: node.kind, text: node.text })
    }
  })

  nodes
}

pub fn Tree.parent(edit self, id: NodeId, as_at: Int?) -> NodeId? {
  version = @version_as_at(as_at)
  var found = @find(id, version)
  loop {
    if found.branch().owner is some(owner) { return NodeId(found.content.id(owner)) }

    if found.page == root_page { return none }
    (page, at) = @pages.find_proxy(found.page, version)
    found = Found { page, content: @pages.read(page, version), at }
  }
}

pub fn Tree.audit(edit self) -> audit.Census {
  @check_is_usable()
  audit.audit(edit @pages)
}

pub fn Tree.audit_as_at(edit self, date: Int) -> audit.Census {
  version = @version_as_at(date)
  audit.audit(edit @pages, version)
}
