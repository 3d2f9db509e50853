// The companies that are on hold. `is_held` is for claims, and `has_hold_in` is the code for it.
part of customers

pub data Hold { company: Text, why: Text }

pub spec fn Companies.is_held_for(self, id: Text, why: Text) -> Bool {
  @value(id, "hold") == why and why != ""
}

pub spec fn Companies.is_held(self, family: Family) -> Bool {
  any company in family.companies { @value(company.id, "hold") is some(why) and why != "" }
}

// Any row that had something under the heading `hold` has the owner that it had.
pub spec fn Companies.keeps_held_owners(self, was: Companies) -> Bool {
  every at, row in was.sheet.rows {
    every column, heading in was.sheet.columns {
      if heading == "hold" and row.cell(column) != "" {
        @listed()[at].owner == was.listed()[at].owner
      }
    }
  }
}

// Returns why the company is on hold, or none if it isn't or is gone.
fn Companies.hold_on(self, id: Str) -> Text? {
  claim result == if @value(id, "hold") == "" { none } else { @value(id, "hold") }

  column = try @hold_column
  why = @sheet.rows[try @row_of.get(id)].cells[column]
  if why.is_empty() { none } else { why }
}

// A family stays together, so a hold on any of its companies keeps them all where they are.
pub fn Companies.has_hold_in(self, family: Family) -> Bool {
  claim result == @is_held(family)

  family.companies.any(company => @hold_on(company.id) is not none)
}

pub fn Companies.holds_in(self, family: Family) -> List<Hold> {
  claim every hold: Hold {
    result.has(hold)
      == (@is_held_for(hold.company, hold.why)
        and family.companies.any(company => company.id == hold.company))
  }

  family.companies.filter_map(company => Hold {
    company: company.id,
    why: try @hold_on(company.id),
  })
}
