fn with_owner(bytes: [u8], id: Str, owner: Str) -> List<u8> {
  var sheet = parse("a.csv", bytes)
  sheet.assign(sheet.column("id"), sheet.column("owner"), Map.of_pairs([("{id}", "{owner}")]))
  sheet.bytes()
}

fn problem_with(text: Str) -> Text {
  {
    sheet = parse("a.csv", text)
    _ = sheet.index_by(sheet.column("id"))
  } catch e {
    return "{e}"
  }

  "none"
}

test "headings ignore case, cells ignore spaces, and blank rows are skipped" {
  sheet = parse("a.csv", "\u{feff} ID ,Owner\n\n a ,ann\n,\nb, \n")
  expect sheet.columns == ["id", "owner"]
  expect sheet.rows.map(row => (row.line, row.cells.join("/"))) == [(3, "a/ann"), (5, "b/")]
}

test "an owner is quoted if it has to be" {
  expect with_owner("id,owner\na,ann\n", "a", "Lee, Bo") == "id,owner\na,\"Lee, Bo\"\n".bytes
}

test "a cell that's already right isn't rewritten" {
  expect with_owner("id,owner\na, ann \n", "a", "ann") == "id,owner\na, ann \n".bytes
}

test "a byte-order mark that was pasted into an owner's cell is replaced with it" {
  expect with_owner("owner,id\n\u{feff}ann,a\n", "a", "bob") == "owner,id\nbob,a\n".bytes
}

test "a file that can't be trusted is refused, with its line" {
  expect problem_with("") == "a.csv has no column called id"
  expect problem_with("id,x\na,1\n,2\n") == "a.csv: line 3: the id is blank"
  expect problem_with("id\na\nb\na\n") == `a.csv: line 4: "a" is also on line 2`
  expect problem_with("id,x\na,1\nb\n").starts_with("a.csv: line 3")
  expect problem_with("id,x\na,\"1\n").starts_with("a.csv: line 2")
}

type Note = plain | empty | spaced | needless_quotes | two_lines | latin_1 | escape_character

fn Note.bytes(self) -> List<u8> {
  match self {
    :plain => concat(["hi"])
    :empty => []
    :spaced => concat(["  hi "])
    :needless_quotes => concat([`"hi"`])
    :two_lines => concat(["\"a,\"\"b\"\"\r\n\nc\""])
    :latin_1 => ['M', 0xfc, 'l']
    :escape_character => concat(["\u{10fefc}"])
  }
}

table Ending  | text: Str {
  lf          | "\n"
  crlf        | "\r\n"
  blank_line  | "\n\r\n"
  blank_cells | "\n,,,\n"
}

fn file_of(rows: [(Note, Ending)], is_last_line_ended: Bool, bob_at: Int?) -> List<u8> {
  var bytes = concat(["\u{feff}note,Owner,id,more\r\n"])
  for at, row in rows {
    owner = if bob_at == at { "bob" } else { "ann" }
    bytes.extend(concat([row.0.bytes(), ",{owner},c{at},", row.0.bytes()]))
    if is_last_line_ended or at < rows.size - 1 { bytes.extend(row.1.text) }
  }

  bytes
}

test "setting a cell changes no other byte" (rows: List<(Note, Ending)>, is_ended: Bool, pick: u8) {
  at = Int(pick) % (rows.size + 1)
  expect with_owner(file_of(rows, is_ended, none), "c{at}", "bob") == file_of(rows, is_ended, at)
}

test "whatever can be parsed is written back the same" (position: u8, byte: u8) {
  var bytes = file_of([(:two_lines, :crlf), (:latin_1, :blank_line), (:plain, :lf)], true, none)
  bytes[Int(position) % bytes.size] = byte
  sheet = parse("a.csv", bytes) catch _ { return }
  expect sheet.bytes() == bytes
}

const odd_cells: List<Text> = [
  "",
  "ann",
  "\u{feff}",
  "\u{feff}ann",
  `"a,""b"""`,
  "\"\n\r\"",
  "#a",
  "=a",
]

// The proofs are about the cells in memory, so the next run has to read the same ones.
test "a sheet that has been changed reads back as it's held" {
  (was, other, given) = (each(odd_cells), each(odd_cells), each(odd_cells))
  owner = parse("a.csv", "id,owner\na,{given}").rows[0].cells[1]
  var sheet = parse(
    "a.csv",
    each(
      "owner,id,note\n{was},a,{other}",
      "note,owner,id\r\n{other},{was},a\r\n",
      "note,id,owner\n{other},a,{was}",
    ),
  )

  sheet.assign(sheet.column("id"), sheet.column("owner"), Map.of_pairs([("a", owner)]))
  expect parse("a.csv", sheet.bytes()) == sheet
}

// Every text of up to four of these characters that can be a cell without quotes around it.
fn unquoted_cells() -> List<Text> {
  var cells: List<Text> = [""]
  for _ in 0..4 {
    cells = [""] + cells.flat_map(cell => ["{cell}a", "{cell} ", "{cell}\"", "{cell}\u{feff}"])
  }

  cells.filter(cell => not cell.starts_with("\""))
}

test "a cell that doesn't begin with a quote is read as it's written, and stays that way" {
  (ending, owner) = (each("", "\n", "\r\n"), each("ann", `"ann"`, `a"n`))
  given = if owner.starts_with("\"") { `"bob"` } else { "bob" }
  for cell in unquoted_cells() {
    before = "\u{feff}\"a,\"\"\",id,owner,{cell}\n{cell},a,ann,\"\n,\"\n{cell},b,"
    after = ",{cell}{ending}"
    text = "{before}{owner}{after}"
    sheet = parse("a.csv", text)
    expect sheet.columns == [`a,"`, "id", "owner", cell.trim()]
    expect sheet.rows.map(row => (row.line, row.cells[0][..]))
      == [(2, cell.trim()), (4, cell.trim())]
    expect sheet.rows[1].cells[3] == cell.trim()
    expect with_owner(text, "b", "bob") == "{before}{given}{after}".bytes
  }
}

test "a cell that begins with a quote has to end with one" {
  expect problem_with("id,x\na,1\"\nb,\"2\n") == "a.csv: line 3: a quote isn't closed"
  expect problem_with("id,x\na,1\"\nb,\"2\"3\n").starts_with("a.csv: line 3: there's text after")
}

// Every line of up to four of these cells.
fn short_lines() -> List<Text> {
  cells: List<Text> = ["", " ", "\t", `" "`, "x"]
  var lines = copy cells
  for _ in 0..3 {
    lines = cells + lines.flat_map(line => cells.map(cell => "{line},{cell}"))
  }

  lines
}

test "a line of blank cells is an empty line wherever it is, and any other needs every cell" {
  (at, start, ending, last) =
    (each(0..=3), each("", "\u{feff}"), each("\n", "\r\n"), each("", "\n"))
  rows: List<Text> = ["id,owner", "a,ann", "b,cy"]
  (above, below) = (
    rows[..at].map(row => "{row}{ending}").join(""),
    rows[at..].map(row => "{ending}{row}").join(""),
  )
  empty = parse("a.csv", "{start}{above}{below}{last}")
  for line in short_lines() {
    text = "{start}{above}{line}{below}{last}"
    if not line.contains("x") {
      sheet = parse("a.csv", text)
      expect sheet.columns == empty.columns
      expect sheet.rows.map(row => (row.line, row.cells))
        == empty.rows.map(row => (row.line, row.cells))
      expect with_owner(text, "a", "bob") == text.replace("ann", "bob").bytes
    } else if line.count(",") != 1 {
      expect problem_with(text).ends_with("a different number of cells than the header")
    }
  }
}
