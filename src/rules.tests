// Returns the reps that the rules name for a company with this region and size, or the problem.
fn reps_for(rules_text: Str, fields: Str) -> Text {
  {
    rules = read_rules(sheet.parse("rules.csv", rules_text))
    companies_text = "id,parent,owner,region,size\na,,,{fields}"
    companies = Companies.of(sheet.parse("companies.csv", companies_text))
    check_columns(rules, companies)
    found = matches(rules, Profile { companies, id: "a" })
    found.rules.map(rule => rule.rep).join(" ") + (found.unreadable.map(name => "?{name}") else "")
  } catch e {
    "{e}"
  }
}

const territories = "rep,Region,size\nann,West | North,100..\nbob,West,..99.5\ncy,,\n"

test "a company meets each rule whose conditions all hold" {
  expect reps_for(territories, "West,100") == "ann cy"
  expect reps_for(territories, "north,5000") == "ann cy"
  expect reps_for(territories, "West,99.5") == "bob cy"
  expect reps_for(territories, "West,99.6") == "cy"
  expect reps_for(territories, "West,-1") == "bob cy"
  expect reps_for(territories, "Western,100") == "cy"
  expect reps_for("rep\n", "West,1") == ""
}

test "a blank isn't in any range" { expect reps_for(territories, "West,") == "cy" }

test "a number that can't be read isn't guessed at, unless the rule is ruled out anyway" {
  expect reps_for(territories, `West,"1,200"`) == "?size"
  expect reps_for(territories, "East,lots") == "cy"
}

test "a mistake in the rules is refused, with its line" {
  expect reps_for("rep,size\nann,9..1\n", ",")
    == `rules.csv: line 2: "9..1" isn't a range such as 10..99`
  expect reps_for("rep,size\nann,1k..\n", ",")
    == `rules.csv: line 2: "1k.." isn't a range such as 10..99`
  expect reps_for("rep,size\n,1\n", ",") == "rules.csv: line 2: the rep is blank"
  expect reps_for("rep,zone\nann,1\n", ",")
    == "rules.csv: line 2: companies.csv has no column called zone"
}

// Returns each way to read a cell as two ends with .. between them.
fn readings(cell: Str) -> List<(Str, Str)> {
  var found = List<(Str, Str)>()
  for at in 0..cell.size {
    if cell[at..].starts_with("..") { found.push((cell[..at].trim(), cell[at + 2..].trim())) }
  }

  found
}

// This tries every cell of up to six of these characters.
test "a cell is a list of words, or a range that can be read in just one way, or is refused" {
  var cells: List<Text> = [""]
  for _ in 0..6 {
    cells =
      [""] + cells.flat_map(cell => ["1", "9", ".", " ", "-", "|"].map(next => "{cell}{next}"))
  }

  for cell in cells {
    expect parse_test(cell) == match readings(cell) {
      [] => Test.one_of(cell.split('|').map(word => "{word.trim()}"))
      [(first, second)] => {
        (low, high) = (Number.read(first), Number.read(second))
        is_numeric = (first == "" or low is not none) and (second == "" or high is not none)
        is_backward = low is some(least) and high is some(most) and least > most
        if is_numeric and not is_backward { Test.between(low, high) } else { none }
      }
      else => none
    }
  }
}

test "a dash doesn't make a range, and a bar at the end allows a blank" {
  expect reps_for("rep,size\nann,10-99\n", ",50") == ""
  expect reps_for("rep,size\nann,10-99\n", ",10-99") == "ann"
  expect reps_for("rep,region\nann,East|\n", each("East,", ",")) == "ann"
}

test "a word matches in its exact case under id, and in any case under every other heading" {
  column = each("id", "owner", "region", "id2")
  (word, value) = (each("ab", "Ab", "aB", "AB", "b"), each("ab", "Ab", "aB", "AB"))
  (heading, cell) = (each(column, column.upper_ascii()), each(word, "x | {word}"))
  rules = read_rules(sheet.parse("rules.csv", "rep,{heading}\nbob,{cell}\n"))
  text = "ID,parent,owner,region,id2\n{value},,{value},{value},{value}\n"
  companies = Companies.of(sheet.parse("companies.csv", text))
  expect (matches(rules, Profile { companies, id: value }).rules.size == 1)
    == (word == value or (column != "id" and word != "b"))
}
