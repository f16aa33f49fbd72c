// Reads a list of travelers that's typed, or pasted from a spreadsheet.
import csv
import unicode
import ./web { Age, Name, Sex, Traveler }

pub data Roster { travelers: List<Traveler>, unread_lines: List<Int> }

// Each line is a name, a sex and an age. It may begin with a row number, and end in "wheelchair".
pub fn read(text: Str) -> Roster {
  // No line is lost: each that isn't blank is either read as one traveler or reported.
  claim result.travelers.size + result.unread_lines.size
    == text.lines().count(line => not unicode.trim(line).is_empty())

  var roster = Roster { travelers: [], unread_lines: [] }
  for at, line in text.lines() {
    if unicode.trim(line).is_empty() { continue }
    match read_line(line) {
      some(traveler) => roster.travelers.push(traveler)
      none => roster.unread_lines.push(at + 1)
    }
  }

  roster
}

// It's read from the end, since a name may have commas, as in "Siti Aminah, S.Pd.".
fn read_line(line: Str) -> Traveler? {
  separator: csv.Separator = if line.has('\t') { '\t' } else if line.has(';') { ';' } else { ',' }
  var cells = try cells_of(line, separator)
  while cells.last() == "" { _ = cells.pop() }
  uses_wheelchair = unicode.lower(try cells.last()) is "wheelchair" | "kursi roda"
  if uses_wheelchair { _ = cells.pop() }
  age = try Age.of(try (try cells.pop()).to_int())
  sex = try read_sex(unicode.lower(try cells.pop()))
  Traveler { name: try read_name(cells, separator), sex, age, uses_wheelchair }
}

// A spreadsheet may put quotes round a cell. Any other quote is part of the text.
fn cells_of(line: Str, separator: csv.Separator) -> List<Text>? {
  leniency = csv.Leniency { quotes: :allow_stray, trim_around_quotes: true }
  rows = csv.rows(csv.repair(line, separator, leniency), separator) catch _ { return none }
  [cells] = rows else return none
  cells.map(cell => "{unicode.trim(cell)}")
}

// Only a comma can split a name. After any other separator, a second cell is some other column.
fn read_name(cells: [Text], separator: u8) -> Name? {
  var parts = cells.filter(cell => not cell.is_empty())
  if is_row_number(try parts.first()) { _ = parts.remove(0) }
  if parts.size > 1 and separator != ',' { return none }
  web.name_from(parts.join(", "))
}

fn is_row_number(cell: Str) -> Bool {
  digits = cell.strip_suffix(".") else cell
  not digits.is_empty() and digits.bytes.all(byte => byte.is_digit())
}

// P is "perempuan", as on Indonesian papers. A list that uses P for "pria" has W for its women, so
// W is refused, which stops that list from being read with its men as women.
table read_sex(word: Str) -> Sex? {
  "f" or "female" or "woman" or "p" or "perempuan" or "wanita" => :woman
  "m" or "male" or "man" or "l" or "laki-laki" or "pria" => :man
  else => none
}
