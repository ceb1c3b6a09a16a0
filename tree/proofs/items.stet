// Lemmas about trees of items. The main one, `reworks`, replaces what's below one proxy.

part of layout

spec fn weight(items: [Item]) -> Int {
  claim result >= 0

  items.sum(item => 1 + weight(item.below))
}

// What an induction needs to know of a list's first item and the rest.
proof fn peels(items: [Item]) {
  require items.size > 0

  spec first = items[0]
  spec rest = items[1..]
  claim weight(first.below) < weight(items) and weight(rest) < weight(items)
  claim every row: Row {
    places(items, row)
      == (if first.mark.row() == row { 1 } else { 0 })
        + places(first.below, row)
        + places(rest, row)
  }

  claim surface(items) == [first.mark] + surface(rest)
  claim flattened(items)
    == (if first.mark is :proxy(_) { flattened(first.below) } else { [first.mark] })
      + flattened(rest)
}

proof fn appends(layout: Layout, left: [Item], right: [Item]) {
  claim every row: Row {
    places(left + right, row) == places(left, row) + places(right, row)
  }

  claim surface(left + right) == surface(left) + surface(right)
  claim flattened(left + right) == flattened(left) + flattened(right)
  claim layout.stores(left + right) == (layout.stores(left) and layout.stores(right))
}

proof fn covers_surface(items: [Item]) {
  decreases items.size

  claim every row: Row { times_in(surface(items), row) <= places(items, row) }

  if items.size > 0 { covers_surface(items[1..]) }
}

spec fn below(items: [Item], page: u32) -> [Item] {
  decreases weight(items)

  first = items.first() else return []
  proof peels(items)
  if first.mark == :proxy(page) { return first.below }
  below(if places(first.below, :page(page)) > 0 { first.below } else { items[1..] }, page)
}

spec fn with_below(items: [Item], page: u32, new: [Item]) -> [Item] {
  decreases weight(items)

  first = items.first() else return []
  proof peels(items)
  if first.mark == :proxy(page) { return [Item { ..first, below: new }] + items[1..] }
  if places(first.below, :page(page)) == 0 { return [first] + with_below(items[1..], page, new) }
  [Item { ..first, below: with_below(first.below, page, new) }] + items[1..]
}

// The part of the flattened items that comes before a page, and the part after it.
spec fn lead(items: [Item], page: u32) -> [Mark] {
  decreases weight(items)

  first = items.first() else return []
  proof peels(items)
  if first.mark == :proxy(page) { return [] }
  if places(first.below, :page(page)) > 0 { return lead(first.below, page) }
  flattened([first]) + lead(items[1..], page)
}

spec fn trail(items: [Item], page: u32) -> [Mark] {
  decreases weight(items)

  first = items.first() else return []
  proof peels(items)
  if first.mark == :proxy(page) { return flattened(items[1..]) }
  if places(first.below, :page(page)) == 0 { return trail(items[1..], page) }
  trail(first.below, page) + flattened(items[1..])
}

proof fn finds(layout: Layout, items: [Item], page: u32) {
  require layout.stores(items), places(items, :page(page)) > 0
  decreases weight(items)

  spec found = below(items, page)
  claim layout.holds(page, surface(found)) and layout.stores(found)
  claim every row: Row {
    places(found, row) + times_in(surface(items), row) <= places(items, row)
  }

  claim places(found, :page(page)) < places(items, :page(page))
  claim flattened(items) == lead(items, page) + flattened(found) + trail(items, page)

  first = items[0]
  peels(items)
  peels([first])
  covers_surface(items[1..])
  if first.mark != :proxy(page) {
    if places(first.below, :page(page)) > 0 {
      finds(layout, first.below, page)
    } else {
      finds(layout, items[1..], page)
    }
  }
}

// The two layouts give the same place for this row, and the same bytes if it's a page.
spec fn same_page(a: Layout, b: Layout, row: Row) -> Bool {
  if row is :page(page) { a.bytes(page) == b.bytes(page) } else { true }
}

proof fn is_left_alone(was: Layout, now: Layout, items: [Item]) {
  require was.stores(items)
  require every row: Row { places(items, row) == 0 or same_page(was, now, row) }
  require every row: Row {
    places(items, row) == times_in(surface(items), row) or was.holder(row) == now.holder(row)
  }

  decreases weight(items)

  claim now.stores(items)

  if items.size > 0 {
    first = items[0]
    peels(items)
    covers_surface(items[1..])
    covers_surface(first.below)
    is_left_alone(was, now, items[1..])
    if first.mark is :proxy(page) {
      is_left_alone(was, now, first.below)
      prove places(items, :page(page)) > 0
      prove now.holds(page, surface(first.below))
    }
  }
}

proof fn replaces(layout: Layout, items: [Item], page: u32, new: [Item]) {
  require layout.stores(items), places(items, :page(page)) > 0
  decreases weight(items)

  spec after = with_below(items, page, new)
  claim surface(after) == surface(items)
  claim every row: Row {
    places(after, row) == places(items, row) - places(below(items, page), row) + places(new, row)
  }

  claim flattened(after) == lead(items, page) + flattened(new) + trail(items, page)

  first = items[0]
  peels(items)
  peels([first])
  peels(after)
  if first.mark != :proxy(page) {
    if places(first.below, :page(page)) > 0 {
      replaces(layout, first.below, page, new)
      prove after[1..] == items[1..]
    } else {
      replaces(layout, items[1..], page, new)
      prove after[1..] == with_below(items[1..], page, new)
    }
  } else {
    prove after[1..] == items[1..]
  }
}

proof fn reworks(was: Layout, now: Layout, items: [Item], page: u32, new: [Item]) {
  require was.stores(items),
    places(items, :page(page)) > 0,
    every row: Row { places(items, row) <= 1 }
  require now.holds(page, surface(new)), now.stores(new)
  require every row: Row {
    places(items, row) == places(below(items, page), row)
      or row == :page(page)
      or same_page(was, now, row)
  }

  require every row: Row {
    places(items, row) == places(below(items, page), row) + times_in(surface(items), row)
      or was.holder(row) == now.holder(row)
  }

  decreases weight(items)

  claim now.stores(with_below(items, page, new))

  first = items[0]
  rest = items[1..]
  peels(items)
  covers_surface(rest)
  covers_surface(first.below)
  prove was.stores(rest)
  if first.mark == :proxy(page) {
    is_left_alone(was, now, rest)
    appends(now, [Item { ..first, below: new }], rest)
  } else {
    if places(first.below, :page(page)) > 0 {
      finds(was, first.below, page)
      is_left_alone(was, now, rest)
      reworks(was, now, first.below, page, new)
      replaces(was, first.below, page, new)
      if first.mark is :proxy(upper) {
        prove same_page(was, now, :page(upper))
        prove now.holds(upper, surface(first.below))
      }

      appends(now, [Item { ..first, below: with_below(first.below, page, new) }], rest)
    } else {
      finds(was, rest, page)
      peels([first])
      is_left_alone(was, now, [first])
      reworks(was, now, rest, page, new)
      appends(now, [first], with_below(rest, page, new))
    }
  }
}

// What's below the surface is in the page that the tables give for it.
proof fn is_held(layout: Layout, items: [Item], row: Row) {
  require layout.stores(items), places(items, row) > times_in(surface(items), row)
  decreases weight(items)

  spec holder = layout.holder(row)
  claim places(items, :page(holder)) > 0 and times_in(layout.marks(holder), row) > 0

  first = items[0]
  peels(items)
  if places(first.below, row) == 0 {
    is_held(layout, items[1..], row)
  } else {
    if times_in(surface(first.below), row) == 0 { is_held(layout, first.below, row) }
  }
}

// Following the proxies in the pages finds any items that are stored there.
proof fn is_followed(layout: Layout, items: [Item], unvisited: [Int]) {
  require layout.stores(items)
  require every page: u32 {
    places(items, :page(page)) == 0
      or (places(items, :page(page)) == 1 and unvisited.has(Int(page)))
  }

  decreases weight(items)

  claim layout.follow(surface(items), unvisited) == items

  if items.size > 0 {
    first = items[0]
    peels(items)
    is_followed(layout, items[1..], unvisited)
    if first.mark is :proxy(page) {
      prove places(items, :page(page)) > 0
      if unvisited.find(Int(page)) is some(at) {
        is_followed(layout, first.below, unvisited.without(at))
      }
    }

    // The two lists have the same first item, and the same rest.
    followed = layout.follow(surface(items), unvisited)
    prove surface(items)[0] == first.mark and surface(items)[1..] == surface(items[1..])
    prove followed[0] == first
    prove followed == [first] + items[1..] and items == [first] + items[1..]
  }
}
