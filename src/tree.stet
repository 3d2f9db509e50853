// Finds the corporate families, from each company's parent.
part proofs/tree

// `parent` is blank for a top parent.
pub data Link { id: Text, parent: Text }

pub spec fn has_good_ids(links: [Link]) -> Bool {
  links.all_distinct(link => link.id) and every link in links { link.id != "" }
}

spec fn top_within(links: [Link], id: Text, levels: Int) -> Text? {
  decreases levels
  claim if result is some(top) {
    any link in links { link.id == top and link.parent == "" }
  }

  at = try links.find_where(link => link.id == id)
  if links[at].parent == "" { return id }
  if levels <= 0 { none } else { top_within(links, links[at].parent, levels - 1) }
}

// What a family is: follow a company's parents until one has none. A chain that's longer than the
// file has looped.
pub spec fn top_parent(links: [Link], id: Text) -> Text? { top_within(links, id, links.size) }

// `rows` has each company of this family once, and no other.
pub spec fn are_members(links: [Link], top: Text, rows: [Size]) -> Bool {
  rows.all_distinct(row => row)
    and (every row in rows { row < links.size and top_parent(links, links[row].id) == top })
    and (every row, link in links {
      if top_parent(links, link.id) == top { rows.any(member => member == row) }
    })
}

pub type Tree {
  pub readonly links: ProofOnly<List<Link>>,
  // Each top parent's family, as rows.
  members: Map<Text, List<Size>>,
  // A company is left out if its chain of parents loops or leads out of the file.
  top_of: Map<Text, Text>,
}
  claim has_good_ids(@links)
  claim every top, rows in @members { are_members(@links, top, rows) }
  claim every id: Text { @members.has(id) == (top_parent(@links, id) == id) }
  claim every id: Text { @top_of.get(id) == top_parent(@links, id) }

// `links` has one item for each row.
pub fn Tree.of(links: [Link]) -> Tree {
  proved require has_good_ids(links)
  claim result.links == links

  children = children_by_parent(links)
  var members = Map<Text, List<Size>>(), top_of = Map<Text, Text>()
  for at, top in links {
    invariant every id, rows in members { are_members(links, id, rows) }
    invariant every id: Text {
      members.has(id) == any link in links[..at] { link.id == id and link.parent == "" }
    }

    invariant every id, found in top_of { top_parent(links, id) == found }
    invariant every link in links {
      if top_parent(links, link.id) is some(id) and members.has(id) { top_of.has(link.id) }
    }

    if not top.parent.is_empty() { continue }
    rows = find_members(links, children, at)
    for row in rows { top_of[links[row].id] = top.id }
    prove every row in rows { top_of.has(links[row].id) }

    members[top.id] = rows
  }

  prove every link in links {
    (link.parent == "") == (top_parent(links, link.id) == link.id)
  }

  Tree { links: proof_only(links), members, top_of }
}

// Returns the family's rows, or none unless `top` is a top parent.
pub fn Tree.members_of(self, top: Str) -> [Size]? {
  claim (result is not none) == (top_parent(@links, top) == top)
  claim if result is some(rows) { are_members(@links, top, rows) }

  try @members.get(top)
}

pub fn Tree.top_parent_of(self, id: Str) -> Text? {
  claim result == top_parent(@links, id)

  try @top_of.get(id)
}

spec fn lists_children(links: [Link], children: Map<Text, List<Size>>) -> Bool {
  (every parent, rows in children {
    rows.all_distinct(row => row)
      and every row in rows { row < links.size and links[row].parent == parent }
  }) and every row, link in links { children.get(link.parent) is some(rows) and rows.has(row) }
}

fn children_by_parent(links: [Link]) -> Map<Text, List<Size>> {
  claim lists_children(links, result)

  var children = Map<Text, List<Size>>()
  for at, link in links {
    invariant every parent, rows in children {
      rows.all_distinct(row => row)
        and every row in rows { row < at and links[row].parent == parent }
    }

    invariant every row in 0..at {
      children.get(links[row].parent) is some(rows) and rows.has(row)
    }

    children.get_or_insert(link.parent, []).push(at)
  }

  children
}

fn find_members(links: [Link], children: Map<Text, List<Size>>, top_row: Size) -> List<Size> {
  proved require has_good_ids(links) and lists_children(links, children)
  proved require top_row < links.size and links[top_row].parent == ""
  claim are_members(links, links[top_row].id, result)

  var rows: List<Size> = [top_row], visited = 0
  while visited < rows.size {
    invariant 0 <= visited <= rows.size and rows.size > 0 and rows[0] == top_row
    invariant hangs_together(links, rows, visited)

    // Nobody is missed.
    invariant has_subsidiaries(links, rows, visited)

    // Since each company has one parent, nobody is reached twice.
    invariant rows.all_distinct(row => row)

    if children.get(links[rows[visited]].id) is some(subsidiaries) { rows.extend(subsidiaries) }

    visited += 1
  }

  proof pigeonhole_in_range(rows, row => row, 0, links.size)
  prove every at in 0..rows.size { top_parent(links, links[rows[at]].id) == links[top_row].id } by {
    reaches_top(links, rows, at, links.size)
  }

  prove every row, link in links {
    if top_parent(links, link.id) == links[top_row].id { rows.has(row) }
  } by {
    misses_nobody(links, rows, row, links.size)
  }

  rows
}
