// companies.csv, with each company's parent, owner and other fields.
part of customers

// `parent` is blank for a top parent, and `owner` is blank if no rep has the company.
pub data Company { id: Text, parent: Text, owner: Text }

pub type Companies {
  pub readonly sheet: Sheet,
  id_column: Size,
  parent_column: Size,
  owner_column: Size,
  hold_column: Size?,
  row_of: Map<Text, Size>,
  tree: Tree,
}
  claim @sheet.columns.get(@id_column) == "id"
  claim @id_column == @sheet.columns.find_where(name => name == "id")
  claim @sheet.columns.get(@parent_column) == "parent"
  claim @sheet.columns.get(@owner_column) == "owner"
  claim @hold_column == @sheet.columns.find_where(name => name == "hold")
  claim every at, name in @sheet.columns { name != "hold" or @hold_column == at }
  claim is_index(@row_of, @sheet.rows, @id_column)
  claim @tree.links.size == @sheet.rows.size
  claim every at, row in @sheet.rows {
    @tree.links[at].id == row.cell(@id_column)
      and @tree.links[at].parent == row.cell(@parent_column)
  }

pub fn Companies.of(take sheet: Sheet) -> Companies {
  claim if succeeds {
    result.sheet.lacks_only_blanks(old sheet, [
      result.id_column,
      result.parent_column,
      result.owner_column,
    ])
  }

  id_column = sheet.column("id")
  parent_column = sheet.column("parent")
  owner_column = sheet.column("owner")
  hold_column: Size? = if sheet.columns.has("hold") { sheet.column("hold") } else { none }
  sheet.ignore_blanks([id_column, parent_column, owner_column])
  row_of = sheet.index_by(id_column)
  links = sheet.rows.map(row => Link { id: row.cells[id_column], parent: row.cells[parent_column] })
  Companies {
    sheet,
    id_column,
    parent_column,
    owner_column,
    hold_column,
    row_of,
    tree: Tree.of(links),
  }
}

// Each company as the file has it, in the order of the rows.
pub spec fn Companies.listed(self) -> [Company] {
  @sheet.rows.map(row => Company {
    id: row.cell(@id_column),
    parent: row.cell(@parent_column),
    owner: row.cell(@owner_column),
  })
}

fn Companies.at(self, row: Size) -> Company {
  claim @listed().get(row) == result

  cells = @sheet.rows[row].cells
  Company { id: cells[@id_column], parent: cells[@parent_column], owner: cells[@owner_column] }
}

pub fn Companies.get(self, id: Str) -> Company? {
  claim result == @listed().first_where(company => company.id == id)

  @at(try @row_of.get(id))
}

pub fn Companies.ids(self) -> List<Text> {
  claim every id: Text { result.has(id) == @listed().any(company => company.id == id) }

  @row_of.keys()
}

// The cell that's in this company's row, under this heading.
pub spec fn Companies.value(self, id: Text, column: Text) -> Text? {
  row = try @sheet.rows.find_where(row => row.cell(@id_column) == id)
  @sheet.rows[row].cell(try @sheet.columns.find_where(name => name == column))
}

// Returns none if the company or the column is gone.
pub fn Companies.field(self, id: Str, column: Str) -> Str? {
  claim result == @value(id, column)
  claim if column == "id" and result is some(value) { value == id }

  row = @sheet.rows[try @row_of.get(id)]
  row.cells[try @sheet.columns.find_where(name => name == column)]
}

pub spec fn Companies.top_parent(self, id: Text) -> Text? { tree.top_parent(@tree.links, id) }

pub fn Companies.top_parent_of(self, id: Str) -> Text? {
  claim result == @top_parent(id)

  @tree.top_parent_of(id)
}

fn Companies.is_unknown(self, id: Str) -> Bool { not id.is_empty() and not @row_of.has(id) }

// Returns the companies whose parent isn't in the file, in order of id.
pub fn Companies.strays(self) -> List<Company> {
  var found = List<Company>()
  for at, row in @sheet.rows {
    if @is_unknown(row.cells[@parent_column]) { found.push(@at(at)) }
  }

  found.sorted_by(company => company.id[..])
}

pub spec fn Companies.load(self, rep: Text) -> Int {
  @listed().count(company => company.owner == rep)
}

// Returns how many companies each rep has.
pub fn Companies.count_by_owner(self) -> Map<Text, Int> {
  claim every rep: Text { (result.get(rep) else 0) == @load(rep) }

  var counts = Map<Text, Int>()
  for at, row in @sheet.rows {
    invariant every rep: Text {
      (counts.get(rep) else 0) == @listed()[..at].count(company => company.owner == rep)
    }

    counts.increment(row.cells[@owner_column])
  }

  counts
}

spec fn Company.is_parent_of(self, other: Company) -> Bool {
  other.parent != "" and other.parent == @id
}

pub spec fn Companies.differs_only_in_owners(self, was: Companies) -> Bool {
  @sheet.differs_only_in(was.sheet, @owner_column)
    and @tree.links == was.tree.links
    and (@id_column, @parent_column, @owner_column)
      == (was.id_column, was.parent_column, was.owner_column)
}

// Returns whether each subsidiary is on the same side of this set as its parent. It looks at every
// row, so it doesn't rely on the tree.
fn Companies.splits_no_family(self, moving: Map<Text, Text>) -> Bool {
  @sheet.rows.all(row => {
    parent = row.cells[@parent_column]
    parent.is_empty() or moving.has(parent) == moving.has(row.cells[@id_column])
  })
}

pub fn Companies.give(edit self, family: Family, rep: Str) {
  claim @differs_only_in_owners(old self)
  claim every at, was in (old self).listed() {
    is_given = family.companies.any(company => company.id == was.id)
    @listed()[at].owner == if is_given { rep } else { was.owner }
  }

  // Any company that gets a new owner gets this rep, and so do its parent and its subsidiaries.
  claim every at, one in (old self).listed() {
    every other_at, other in (old self).listed() {
      if @listed()[at].owner != one.owner and (one.is_parent_of(other) or other.is_parent_of(one)) {
        @listed()[at].owner == rep and @listed()[other_at].owner == rep
      }
    }
  }

  var owners = Map<Text, Text>()
  for at, company in family.companies {
    invariant every _, owner in owners { owner == rep }
    invariant every id: Text {
      owners.has(id) == family.companies[..at].any(done => done.id == id)
    }

    owners[company.id] = rep
  }

  if not @splits_no_family(owners) { panic("a family that has just been rechecked is whole") }
  @sheet.assign(@id_column, @owner_column, owners)
}
