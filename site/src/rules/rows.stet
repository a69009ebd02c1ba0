// Splits pasted text into rows, each of which has some numbers and then perhaps a name.
import unicode

pub data Row { line: Int, numbers: List<F64>, name: Text }

// What's wrong with some pasted text, as a sentence for the person who pasted it.
pub data Problem { message: Text }

pub fn problem_on(line: Int, message: Str) -> Problem {
  Problem { message: "Line {line}: {message}" }
}

// Blank lines and comments are skipped, and so is a first line that's only headings.
pub fn read_rows(text: Str) -> List<Row> {
  claim if succeeds {
    every row in result { row.numbers.size >= 1 }
  }

  claim if succeeds and cells_by_line(text) returns lines { are_rows_of(result, lines) }

  rows_from(cells_by_line(text))
}

fn cells_by_line(text: Str) -> List<List<Text>> {
  text.replace("\r\n", "\n").replace("\r", "\n").lines().map(line => cells_of(line))
}

// Each row is its own line's, they're in order, and no line with a number is left out unless it's a
// comment.
spec fn are_rows_of(rows: [Row], lines: [List<Text>]) -> Bool {
  (every row in rows {
    1 <= row.line <= lines.size and is_row_of(row, lines[row.line - 1])
  })
    and (every at in 1..rows.size { rows[at - 1].line < rows[at].line })
    and every index, cells in lines {
      not has_readings(cells) or any row in rows { row.line == index + 1 }
    }
}

spec fn has_readings(cells: [Text]) -> Bool {
  (any cell in cells { looks_like_number(cell) or has_level_in(cell) })
    and not cells[0].starts_with("#")
}

// The row has all the numbers that the line begins with, and no level is lost in its name.
spec fn is_row_of(row: Row, cells: [Text]) -> Bool {
  count = row.numbers.size
  1 <= count <= cells.size
    and (every at, number in row.numbers { identical(number_in(cells[at]), some(number)) })
    and row.name == cells[count..].join(" ")
    and (count == cells.size or not looks_like_number(cells[count]))
    and every cell in cells[count..] { not has_level_in(cell) }
}

fn rows_from(lines: [List<Text>]) -> List<Row> {
  claim if succeeds { are_rows_of(result, lines) }

  var rows = List<Row>(), is_first = true
  for index, cells in lines {
    if cells.is_empty() or cells[0].starts_with("#") { continue }
    is_heading = is_first and not cells.any(cell => looks_like_number(cell) or has_level_in(cell))
    is_first = false
    if not is_heading { rows.push(read_row(index + 1, cells)) }
  }

  rows
}

fn read_row(line: Int, cells: [Text]) -> Row {
  claim if succeeds { result.line == line and is_row_of(result, cells) }

  var numbers = List<F64>()
  for cell in cells { numbers.push(number_in(cell) else break) }

  rest = cells[numbers.size..]
  if rest.first() is some(first) and (looks_like_number(first) or has_level_in(first)) {
    fail problem_on(line, "“{first.first_bytes(24)}” isn't a number.")
  }

  // A name may be "Guest 2", but a level after it would be lost.
  if numbers.is_empty() or rest.any(cell => has_level_in(cell)) {
    fail problem_on(line, "put the levels first, and then who's speaking.")
  }

  Row { line, numbers, name: rest.join(" ") }
}

// Typesetters and word processors write these in place of a minus.
const dashes = ["−", "–", "—", "‐", "‑", "‒"]

fn cells_of(line: Str) -> List<Text> {
  var plain = line.replace("\u{a0}", " ").replace(";", " ").replace("\"", " ")
  for dash in dashes { plain = plain.replace(dash, "-") }

  var cells = List<Text>()
  for word in plain.words() {
    if has_decimal_comma(word) {
      cells.push(word.replace(",", "."))
    } else {
      for cell in word.split(',') { cells.push(cell) }
    }
  }

  cells.filter(cell => not without_unit(cell).is_empty())
}

// "-23,5" can only be one number, since 5 isn't a level.
fn has_decimal_comma(word: Str) -> Bool {
  (whole, some(fraction)) = word.cut(',') else return false
  whole.to_int() is not none and without_unit(fraction).parse_digits(10) is not none
}

fn without_unit(cell: Str) -> Text {
  lower = cell.lower_ascii()
  lower.strip_suffix("dbfs") else lower.strip_suffix("db") else lower
}

fn number_in(cell: Str) -> F64? {
  number = without_unit(cell)
  if number is "-inf" | "-infinity" | "-∞" { return -F64.infinity() }
  if not looks_like_number(number) { return none }
  value = try number.to_float()
  if value.is_finite() { value } else { none }
}

fn looks_like_number(cell: Str) -> Bool { cell.bytes.first() is some('0'..='9' | '-' | '+' | '.') }

// Whether a negative number is anywhere in a cell, as in "(-3)". The hyphen in "Guest-2" joins a
// word, and isn't a minus.
fn has_level_in(cell: Str) -> Bool {
  var is_in_word = false
  for (at, character) in unicode.char_indices(cell) {
    if character == '-' and not is_in_word and begins_with_amount(cell.bytes[at + 1..]) {
      return true
    }

    is_in_word = unicode.is_word_char(character)
  }

  false
}

fn begins_with_amount(text: [u8]) -> Bool {
  text.first() is some('0'..='9' | '.')
    or text.starts_with("∞")
    or text[..min(3, text.size)].equals_no_case_ascii("inf")
}
