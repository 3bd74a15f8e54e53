// Links from one action to others, and searches along them.
import graph

pub type Links = Map<Size, List<Size>>

// Returns `start` and all that it leads to.
fn linked(links: Links, start: Size) -> Set<Size> {
  claim is_search(links, start, result.keys())

  graph.reachable([start], at => links.get(at) else [])
}

// Of the loops among these nodes, returns the one that ends first.
pub fn first_loop(links: Links, nodes: [Size]) -> List<Size> {
  proved require is_closed(links, nodes)
  claim is_first_loop(links, nodes, result)

  var left = copy nodes
  loop {
    invariant is_closed(links, left) and left.all(node => nodes.has(node))
    invariant every side: List<Size> {
      if side.any(node => nodes.has(node)) and is_closed(links, side) {
        side.any(node => left.has(node)) or ends_by(left, side)
      }
    }

    // Whatever doesn't lead to the last node leads to a loop that ends before it.
    last = left.max() else panic("there are some nodes")
    apart = apart_from(links, left, last)
    prove every side: List<Size> {
      if side.has(last) { ends_by(left, side) }
    }

    if apart.is_empty() { return loop_through(links, left, last) }
    left = apart
  }
}

// The nodes that don't lead to `end`.
fn apart_from(links: Links, nodes: [Size], end: Size) -> List<Size> {
  proved require is_closed(links, nodes)
  claim is_closed(links, result) and result.all(node => nodes.has(node))
  claim every side: List<Size> {
    if side.any(node => nodes.has(node)) and is_closed(links, side) {
      side.any(node => result.has(node)) or side.has(end)
    }
  }

  back = turned_around(links, nodes)
  behind = linked(back, end)
  prove every side: List<Size> {
    if is_closed(links, side) and side.any(node => behind.has(node)) { side.has(end) }
  } by {
    if not side.has(end) {
      none_lead_out(links, back, behind.keys(), side, side, end, behind.size)
    }
  }

  prove every from in nodes {
    every to: Size {
      if leads(links, from, to) and behind.has(to) { behind.has(from) }
    }
  }

  nodes.filter(node => not behind.has(node))
}

fn loop_through(links: Links, nodes: [Size], start: Size) -> List<Size> {
  proved require is_closed(links, nodes) and nodes.has(start)
  claim is_loop(links, result) and result.all(node => nodes.has(node))

  back = turned_around(links, nodes)
  ahead = linked(links, start)
  behind = linked(back, start)
  if ahead.size < 2 or not behind.has_all(ahead) { panic("the start is in a loop") }
  found = ahead.keys().sorted()
  prove ahead.keys()[0] != ahead.keys()[1]
  proof all_stay_inside(links, ahead.keys(), nodes, start, ahead.size)
  proof both_ways_make_a_loop(links, back, ahead.keys(), behind.keys(), found, start)
  found
}

// The links from these nodes, each in the other direction.
fn turned_around(links: Links, nodes: [Size]) -> Links {
  claim mirrors(result, links)
  claim every from in nodes {
    every to: Size {
      if leads(links, from, to) { leads(result, to, from) }
    }
  }

  var back = Links()
  for done, from in nodes {
    invariant mirrors(back, links)
    invariant every earlier in nodes[..done] {
      every to: Size {
        if leads(links, earlier, to) { leads(back, to, earlier) }
      }
    }

    for count, to in links[from] {
      invariant mirrors(back, links)
      invariant every earlier in nodes[..done] {
        every other: Size {
          if leads(links, earlier, other) { leads(back, other, earlier) }
        }
      }

      invariant every other in links[from][..count] { leads(back, other, from) }

      back.get_or_insert(to, []).push(from)
    }
  }

  back
}

pub spec fn leads(links: Links, from: Size, to: Size) -> Bool {
  links.get(from) is some(next) and next.has(to)
}

// Each of the `back` links is one of the `forth` links, turned around.
spec fn mirrors(back: Links, forth: Links) -> Bool {
  every to, sources in back {
    every from in sources { leads(forth, from, to) }
  }
}

pub spec fn is_closed(links: Links, nodes: [Size]) -> Bool {
  every from in nodes {
    every to: Size {
      if leads(links, from, to) { nodes.has(to) }
    }
  }
}

// `found` is all that `start` leads to, and each comes after one that leads to it.
pub spec fn is_search(links: Links, start: Size, found: [Size]) -> Bool {
  found.has(start) and is_closed(links, found) and every at, node in found {
    node == start or any earlier in 0..at { leads(links, found[earlier], node) }
  }
}

// If `side` has some of the nodes but not all, one of those leads to one of the rest.
pub spec fn has_way_out(links: Links, nodes: [Size], side: [Size]) -> Bool {
  if nodes.all(node => side.has(node)) or nodes.all(node => not side.has(node)) { return true }
  any from in nodes {
    any to in nodes {
      side.has(from) and not side.has(to) and leads(links, from, to)
    }
  }
}

// The nodes all lead to each other, and nowhere else.
pub spec fn is_loop(links: Links, nodes: [Size]) -> Bool {
  is_closed(links, nodes)
    and (every to in nodes { links.has(to) and nodes.any(from => leads(links, from, to)) })
    and every side: List<Size> { has_way_out(links, nodes, side) }
}

pub spec fn ends_by(nodes: [Size], others: [Size]) -> Bool {
  any last in others {
    every node in nodes { node <= last }
  }
}

// It's a loop among these nodes, and no part of them that leads nowhere else ends before it does.
pub spec fn is_first_loop(links: Links, nodes: [Size], found: [Size]) -> Bool {
  is_loop(links, found) and found.all(node => nodes.has(node)) and every side: List<Size> {
    if side.any(node => nodes.has(node)) and is_closed(links, side) { ends_by(found, side) }
  }
}

// If all that `start` leads to also leads back to it, that's a loop.
proof fn both_ways_make_a_loop(
  forth: Links,
  back: Links,
  ahead: [Size],
  behind: [Size],
  nodes: [Size],
  start: Size,
) {
  require mirrors(back, forth) and is_search(forth, start, ahead) and is_search(back, start, behind)
  require every node: Size { nodes.has(node) == ahead.has(node) }
  require ahead.all(node => behind.has(node)) and ahead.any(node => node != start)
  claim is_loop(forth, nodes)

  prove every side: List<Size> { has_way_out(forth, nodes, side) } by {
    if not has_way_out(forth, nodes, side) {
      if side.has(start) {
        all_stay_inside(forth, ahead, side, start, ahead.size)
      } else {
        none_lead_out(forth, back, behind, nodes, side, start, behind.size)
      }
    }
  }

  prove nodes.has(start) and has_way_out(forth, nodes, [start])
  prove forth.has(start)
  prove every node in behind { node == start or forth.has(node) }

  some_lead_back(forth, back, behind, nodes, start, behind.size)
}

proof fn all_stay_inside(links: Links, found: [Size], side: [Size], start: Size, count: Int) {
  require is_search(links, start, found) and side.has(start) and 0 <= count <= found.size
  require every from in found {
    every to: Size {
      if side.has(from) and leads(links, from, to) { side.has(to) }
    }
  }

  claim every at in 0..count { side.has(found[at]) }
  decreases count

  if count > 0 { all_stay_inside(links, found, side, start, count - 1) }
}

proof fn none_lead_out(
  forth: Links,
  back: Links,
  behind: [Size],
  nodes: [Size],
  side: [Size],
  start: Size,
  count: Int,
) {
  require mirrors(back, forth) and is_search(back, start, behind) and is_closed(forth, nodes)
  require not side.has(start) and 0 <= count <= behind.size
  require every from in nodes {
    every to: Size {
      if side.has(from) and leads(forth, from, to) { side.has(to) }
    }
  }

  claim every at in 0..count { not (nodes.has(behind[at]) and side.has(behind[at])) }
  decreases count

  if count > 0 {
    none_lead_out(forth, back, behind, nodes, side, start, count - 1)
  }
}

// If no node leads to `start`, no other one is found by searching back from it.
proof fn some_lead_back(
  forth: Links,
  back: Links,
  behind: [Size],
  nodes: [Size],
  start: Size,
  count: Int,
) {
  require mirrors(back, forth) and is_search(back, start, behind) and is_closed(forth, nodes)
  require 0 <= count <= behind.size
  claim nodes.any(from => leads(forth, from, start))
    or every at in 0..count { behind[at] == start or not nodes.has(behind[at]) }
  decreases count

  if count > 0 { some_lead_back(forth, back, behind, nodes, start, count - 1) }
}
