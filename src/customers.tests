fn companies_in(rows: Str) -> Companies {
  Companies.of(sheet.parse("companies.csv", "id,parent,owner\n{rows}"))
}

fn deals_in(rows: Str) -> Deals {
  Deals.of(sheet.parse("deals.csv", "id,company,owner,stage\n{rows}"))
}

test "a family has every level of subsidiary, and their open deals" {
  companies = companies_in("c,b,cy\nb,a,ann\nz,,ann\na,,ann\n")
  deals = deals_in("3,c,cy,Proposal\n2,z,ann,new\n1,a,ann,\n4,a,ann,WON\n5,b,ann,Closed Lost\n")
  expect family_of("a", companies, deals) == Family {
    top: "a",
    companies: [
      Company { id: "a", parent: "", owner: "ann" },
      Company { id: "b", parent: "a", owner: "ann" },
      Company { id: "c", parent: "b", owner: "cy" },
    ],
    open_deals: [
      Deal { id: "1", company: "a", owner: "ann" },
      Deal { id: "3", company: "c", owner: "cy" },
    ],
  }

  expect family_of("b", companies, deals) is none
  expect companies.count_by_owner() == Map.of_pairs([("ann", 3), ("cy", 1)])
}

type Position = Int where 0 <= it <= 5

// Company n has the nth parent. That includes loops, and parents that aren't in the file.
test "a company's top parent is where its chain of parents ends" (parents: [Position?; 5]) {
  var rows = ""
  for id, parent in parents { rows.add("{id},{parent.map(n => "{n}") else ""},ann\n") }
  companies = companies_in(rows)

  for id in 0..5 {
    var at = id
    for _ in 0..5 {
      if at < 5 and parents[at] is some(parent) { at = parent }
    }

    is_whole = at < 5 and parents[at] is none
    expect companies.top_parent_of("{id}") == if is_whole { "{at}" } else { none }

    for top in 0..5 {
      family = family_of("{top}", companies, deals_in("")) else continue
      expect family.companies.any(company => company.id == "{id}") == (at == top)
    }
  }
}
