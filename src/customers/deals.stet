// deals.csv, and which of its deals are open.
part of customers

pub data Deal { id: Text, company: Text, owner: Text }

pub type Deals {
  pub readonly sheet: Sheet,
  id_column: Size,
  company_column: Size,
  owner_column: Size,
  stage_column: Size,
  row_of: Map<Text, Size>,
  // Each company's open deals, as rows.
  open: Map<Text, List<Size>>,
}
  claim @sheet.columns.get(@id_column) == "id"
  claim @sheet.columns.get(@company_column) == "company"
  claim @sheet.columns.get(@owner_column) == "owner"
  claim @sheet.columns.get(@stage_column) == "stage"
  claim is_index(@row_of, @sheet.rows, @id_column)
  claim lists_open(@open, @sheet.rows, @company_column, @stage_column)

spec fn is_open_stage(stage: Text) -> Bool {
  word = stage.lower_ascii()
  word != "won" and word != "lost" and not word.starts_with("closed")
}

fn is_closed(stage: Str) -> Bool {
  claim result == not is_open_stage(stage)

  word = stage.lower_ascii()
  word == "won" or word == "lost" or word.starts_with("closed")
}

spec fn lists_open(open: Map<Text, List<Size>>, rows: [Row], company: Size, stage: Size) -> Bool {
  (every id, found in open {
    found.all_distinct(at => at) and every at in found {
      at < rows.size and rows[at].cell(company) == id and is_open_stage(rows[at].cell(stage))
    }
  })
    and every at, row in rows {
      if is_open_stage(row.cell(stage)) {
        open.get(row.cell(company)) is some(found) and found.any(other => other == at)
      }
    }
}

pub fn Deals.of(take sheet: Sheet) -> Deals {
  claim if succeeds {
    result.sheet.lacks_only_blanks(old sheet, [
      result.id_column,
      result.company_column,
      result.owner_column,
    ])
  }

  id_column = sheet.column("id")
  company_column = sheet.column("company")
  owner_column = sheet.column("owner")
  stage_column = sheet.column("stage")
  sheet.ignore_blanks([id_column, company_column, owner_column])
  row_of = sheet.index_by(id_column)
  var open = Map<Text, List<Size>>()
  for at, row in sheet.rows {
    invariant lists_open(open, sheet.rows[..at], company_column, stage_column)

    if is_closed(row.cells[stage_column]) { continue }
    open.get_or_insert(row.cells[company_column], []).push(at)
  }

  Deals { sheet, id_column, company_column, owner_column, stage_column, row_of, open }
}

// Each deal as the file has it, open or closed, in the order of the rows.
pub spec fn Deals.listed(self) -> [Deal] {
  @sheet.rows.map(row => Deal {
    id: row.cell(@id_column),
    company: row.cell(@company_column),
    owner: row.cell(@owner_column),
  })
}

pub spec fn Deals.is_open(self, at: Int) -> Bool {
  @sheet.rows.get(at) is some(row) and is_open_stage(row.cell(@stage_column))
}

fn Deals.at(self, row: Size) -> Deal {
  claim @listed().get(row) == result

  cells = @sheet.rows[row].cells
  Deal { id: cells[@id_column], company: cells[@company_column], owner: cells[@owner_column] }
}

// The deal may be open or closed.
pub fn Deals.owner_of(self, id: Str) -> Text? {
  claim result == @listed().first_where(deal => deal.id == id)?.owner

  @sheet.rows[try @row_of.get(id)].cells[@owner_column]
}

pub fn Deals.owner_if_open(self, id: Str) -> Text? {
  claim every owner: Text {
    (result == owner)
      == any at, deal in @listed() { deal.id == id and deal.owner == owner and @is_open(at) }
  }

  cells = @sheet.rows[try @row_of.get(id)].cells
  if is_closed(cells[@stage_column]) { none } else { cells[@owner_column] }
}

// Returns the open deals whose company isn't in its file, in order of id.
pub fn Deals.strays(self, companies: Companies) -> List<Deal> {
  var found = List<Deal>()
  for id, rows in @open {
    if companies.is_unknown(id) { found.append(rows.map(row => @at(row))) }
  }

  found.sorted_by(deal => deal.id[..])
}

pub spec fn Deals.differs_only_in_owners(self, was: Deals) -> Bool {
  @sheet.differs_only_in(was.sheet, @owner_column)
    and (@id_column, @company_column, @owner_column, @stage_column)
      == (was.id_column, was.company_column, was.owner_column, was.stage_column)
}

// `owners` has the new owner for each deal's id.
pub fn Deals.set_owners(edit self, owners: Map<Text, Text>) {
  claim @differs_only_in_owners(old self)
  claim every at, deal in (old self).listed() {
    @listed()[at].owner == (owners.get(deal.id) else deal.owner)
  }

  @sheet.assign(@id_column, @owner_column, owners)
}
