// Why the search down from a top parent finds just the companies whose chains lead up to it.
part of tree

// Each row after the first is a subsidiary of an earlier one, among the first `visited`.
spec fn hangs_together(links: [Link], rows: [Size], visited: Int) -> Bool {
  (every row in rows { row < links.size }) and every at in 1..rows.size {
    any above in 0..at {
      above < visited and links[rows[above]].id == links[rows[at]].parent
    }
  }
}

// Every subsidiary of the first `visited` rows is among the rows.
spec fn has_subsidiaries(links: [Link], rows: [Size], visited: Int) -> Bool {
  every at in 0..min(visited, rows.size) {
    every row, link in links {
      if links.get(rows[at])?.id == link.parent { rows.has(row) }
    }
  }
}

proof fn reaches_top(links: [Link], rows: [Size], at: Int, levels: Int) {
  require has_good_ids(links), hangs_together(links, rows, rows.size)
  require 0 <= at < rows.size, at <= levels, links[rows[0]].parent == ""
  decreases at
  claim top_within(links, links[rows[at]].id, levels) == links[rows[0]].id

  if at > 0 {
    prove every above in 0..at {
      top_within(links, links[rows[above]].id, levels - 1) == links[rows[0]].id
    } by {
      reaches_top(links, rows, above, levels - 1)
    }
  }
}

proof fn misses_nobody(links: [Link], rows: [Size], row: Int, levels: Int) {
  require has_good_ids(links), has_subsidiaries(links, rows, rows.size)
  require 0 <= row < links.size, rows.size > 0, rows[0] < links.size
  decreases levels
  claim if top_within(links, links[row].id, levels) == links[rows[0]].id { rows.has(row) }

  if levels > 0 and links.find_where(link => link.id == links[row].parent) is some(above) {
    misses_nobody(links, rows, above, levels - 1)
  }
}
