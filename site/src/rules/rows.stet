// Splits a pasted line into cells, and knows what a row number is.
//
// A row number is digits followed by "." or ")", at the start of a line or of its first cell that
// isn't empty. Digits alone are one only if they're the whole of that cell.
import csv
import unicode

pub data Row { separator: csv.Separator, cells: List<Text> }

// A line has just one row number. All that follows is what the agent wrote, so "2. 3. Siti" is
// "3. Siti".
pub fn split_unnumbered(line: Str) -> Row? {
  // This comes first, or the number could hide an opening quote, or its tab pass for a separator.
  if after_number(line) is some(rest) { return split(rest) }

  var row = try split(line)
  if row.cells.find_where(cell => not cell.is_empty()) is some(at) {
    first = copy row.cells[at]
    row.cells[at] = if first.bytes.all(it => it.is_digit()) {
      ""
    } else {
      after_number(first) else first
    }
  }

  row
}

// A name can still begin with row numbers: its line had two, it was typed by hand, or it was saved
// before they were dropped, as "1), Siti" was. They don't say who she is, so matching skips them
// all.
pub fn after_all_numbers(name: Str) -> Str {
  var bare = name
  while after_number(bare) is some(rest) { bare = rest.strip_prefix(",") else rest }
  bare
}

// What follows a number such as "1." or "2)", if the text begins with one.
fn after_number(text: Str) -> Str? {
  (digits, rest) = unicode.split_prefix_where(unicode.trim(text), c => c.is_digit())
  if digits.is_empty() { return none }
  unicode.trim(rest.strip_prefix(".") else try rest.strip_prefix(")"))
}

// A spreadsheet may put quotes round a cell. Any other quote is part of the text.
fn split(line: Str) -> Row? {
  separator: csv.Separator = if line.has('\t') { '\t' } else if line.has(';') { ';' } else { ',' }
  leniency = csv.Leniency { quotes: :allow_stray, trim_around_quotes: true }
  found = csv.rows(csv.repair(line, separator, leniency), separator) catch _ { return none }
  [cells] = found else return none
  Row { separator, cells: cells.map(cell => "{unicode.trim(cell)}") }
}
