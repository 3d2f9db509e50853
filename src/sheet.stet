// A CSV file that other people keep. Setting a cell leaves every other byte as they wrote it.
import csv
import error
import system

pub type Row {
  pub readonly line: Size,
  // Without the spaces around them, so that " A1" and "A1" are the same company.
  pub readonly cells: List<Text>,
  // The row as it was written, and any blank or ignored rows after it.
  source: List<u8>,
}

pub spec fn Row.cell(self, column: Int) -> Text { @cells.get(column) else "" }

pub type Sheet {
  pub readonly file_name: Literal,
  pub readonly columns: List<Text>,
  pub readonly rows: List<Row>,
  // All that comes before the first row.
  heading: List<u8>,
}

// Bytes that aren't UTF-8 are escaped reversibly, so that a name saved in another encoding neither
// stops the tool nor gets changed by it.
fn text_of(bytes: [u8]) -> Text { system.decode_file_name(bytes) }

fn line_starts(bytes: [u8]) -> List<Size> {
  var starts: List<Size> = [0]
  for at, byte in bytes {
    if byte == '\n' { starts.push(at + 1) }
  }

  starts
}

// Returns where the cell that begins at `start` ends. A quote is an ordinary character unless the
// cell begins with one.
fn cell_end(bytes: [u8], start: Size) -> Size {
  is_quoted = bytes.get(start) == '"'
  var is_in_quotes = false
  for at in start..bytes.size {
    if is_quoted and bytes[at] == '"' { is_in_quotes = not is_in_quotes }
    if not is_in_quotes and bytes[at] is ',' | '\r' | '\n' { return at }
  }

  bytes.size
}

fn quoted(cell: Str) -> Text { "\"{cell.replace("\"", "\"\"")}\"" }

// Puts quotes around each cell that has an ordinary quote in it, so that the csv library accepts
// it. The library's own `repair` would leave out a cell whose quote comes after spaces.
fn as_strict_csv(text: Str) -> Text {
  var strict = "", copied = 0, start = text.size - text.trim_prefix("\u{feff}").size
  while start < text.size {
    end = cell_end(text, start)
    cell = text[start..end]
    if cell.has('"') and not cell.starts_with("\"") {
      strict.add(text[copied..start])
      strict.add(quoted(cell))
      copied = end
    }

    start = end + 1
  }

  strict + text[copied..]
}

pub fn parse(file_name: Literal, bytes: [u8]) -> Sheet {
  text = as_strict_csv(text_of(bytes))
  var columns = List<Text>(), rows = List<Row>()
  {
    // A named_reader would refuse any repeated heading, even one that nothing here uses.
    var reader = csv.reader(text, ',')
    while reader.next() {
      if reader.row.all(cell => cell.is_blank()) { continue }
      if columns.is_empty() {
        columns = reader.row.map(name => name.trim().lower_ascii())
        continue
      }

      if reader.row.size != columns.size {
        fail csv.ParseError { line: reader.line, kind: :wrong_cell_count }
      }

      cells: List<Text> = reader.row.map(cell => "{cell.trim()}")
      rows.push(Row { line: reader.line, cells, source: [] })
    }
  } catch e {
    fail error.other("{file_name}: line {e.line}: {e.kind.message()}")
  }

  starts = line_starts(bytes)
  var end = bytes.size
  for at in reverse 0..rows.size {
    start = starts[rows[at].line - 1]
    rows[at].source = copy bytes[start..end]
    end = start
  }

  Sheet { file_name, columns, rows, heading: copy bytes[..end] }
}

// Fails unless just one column has this heading.
pub fn Sheet.column(self, name: Str) -> Size {
  claim if succeeds { @columns.get(result) == name }
  claim if succeeds {
    every at, heading in @columns { heading != name or at == result }
  }

  if @columns.count(column => column == name) > 1 {
    fail error.other("{@file_name} has two columns called {name}")
  }

  @columns.find_where(column => column == name)
    else fail error.other("{@file_name} has no column called {name}")
}

// Returns a failure that says where the row is.
pub fn Sheet.problem(self, row: Row, what: LogLine) -> error.Error {
  error.other("{@file_name}: line {row.line}: {what}")
}

spec fn Sheet.written(self) -> [u8] { @heading + @rows.flat_map(row => row.source) }

// Just the rows that have nothing in any of these columns are gone, and no byte is.
pub spec fn Sheet.lacks_only_blanks(self, was: Sheet, columns: [Size]) -> Bool {
  kept = was.rows.filter(row => columns.any(column => row.cell(column) != ""))
  (@file_name, @columns) == (was.file_name, was.columns)
    and @written() == was.written()
    and @rows.map(row => (row.line, row.cells)) == kept.map(row => (row.line, row.cells))
}

// Leaves out the rows that have nothing in any of these columns, such as totals. They're still
// written back.
pub fn Sheet.ignore_blanks(edit self, columns: [Size]) {
  claim @lacks_only_blanks(old self, columns)

  for at, row in replace(edit @rows, []) {
    invariant @written() == (old @heading) + (old @rows)[..at].flat_map(done => done.source)

    if columns.any(column => not row.cells[column].is_empty()) {
      @rows.push(row)
    } else if @rows.is_empty() {
      @heading.extend(row.source)
    } else {
      @rows[@rows.size - 1].source.extend(row.source)
    }
  }
}

pub spec fn is_index(positions: Map<Text, Size>, rows: [Row], column: Size) -> Bool {
  (every key, at in positions {
    key != "" and at < rows.size and rows[at].cell(column) == key
  }) and every at, row in rows { positions.get(row.cell(column)) == at }
}

// Returns each row's position by its cell in this column. Fails if one is blank or repeated.
pub fn Sheet.index_by(self, column: Size) -> Map<Text, Size> {
  claim if succeeds { is_index(result, @rows, column) }

  var positions = Map<Text, Size>()
  for at, row in @rows {
    key = row.cells[column]
    if key.is_empty() { fail @problem(row, "the {@columns[column]} is blank") }
    if positions.get(key) is some(earlier) {
      fail @problem(row, "{key} is also on line {@rows[earlier].line}")
    }

    positions[key] = at
  }

  positions
}

// A cell that had quotes around it keeps them.
fn with_cell(source: [u8], column: Size, value: Str) -> List<u8> {
  var start = 0
  for _ in 0..column { start = cell_end(source, start) + 1 }

  needs_quotes =
    source.get(start) == '"' or value.bytes.any(byte => byte is ',' | '"' | '\r' | '\n')
  cell = system.raw_name_bytes(if needs_quotes { quoted(value) } else { "{value}" })
  concat([source[..start], cell, source[cell_end(source, start)..]])
}

// A row that isn't named is left exactly as it was, and in one that is, only that cell changes.
pub spec fn is_assigned(
  was: Row,
  now: Row,
  key_column: Size,
  column: Size,
  values: Map<Text, Text>,
) -> Bool {
  if key_column >= was.cells.size { return false }
  value = values.get(was.cells[key_column]) else return now == was
  now.cells.size == was.cells.size and every at in 0..was.cells.size {
    now.cells[at] == if at == column { value } else { was.cells[at] }
  }
}

pub spec fn Sheet.differs_only_in(self, was: Sheet, column: Size) -> Bool {
  @columns == was.columns and @rows.size == was.rows.size and every at, row in @rows {
    every other in 0..@columns.size {
      other == column or row.cell(other) == was.rows[at].cell(other)
    }
  }
}

// In each row whose cell in `key_column` is a key of `values`, sets `column` to that key's value.
pub fn Sheet.assign(edit self, key_column: Size, column: Size, values: Map<Text, Text>) {
  claim @differs_only_in(old self, column)
  claim every at in 0..@rows.size {
    is_assigned((old @rows)[at], @rows[at], key_column, column, values)
  }

  for edit row in @rows {
    value = values.get(row.cells[key_column]) else continue
    if row.cells[column] == value { continue }
    row.source = with_cell(row.source, column, value)
    row.cells[column] = value
  }
}

pub fn Sheet.bytes(self) -> List<u8> {
  var bytes = copy @heading
  for row in @rows { bytes.extend(row.source) }
  bytes
}
