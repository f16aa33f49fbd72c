// Reads a list of travelers that's typed, or pasted from a spreadsheet, and finds who's new in it.
import unicode
import ./rows
import ./web { Age, Name, Sex, Traveler, Web }

pub data Roster { travelers: List<Traveler>, unread_lines: List<Int> }

// Each line is a name, a sex and an age. It may begin with a row number, and end in "wheelchair".
pub fn read(text: Str) -> Roster {
  // No line is lost: each that isn't blank is either read as one traveler or reported.
  claim result.travelers.size + result.unread_lines.size
    == text.lines().count(line => not unicode.trim(line).is_empty())

  var roster = Roster { travelers: [], unread_lines: [] }
  for at, line in text.lines() {
    if unicode.trim(line).is_empty() { continue }
    match read_line(line) {
      some(traveler) => roster.travelers.push(traveler)
      none => roster.unread_lines.push(at + 1)
    }
  }

  roster
}

// It's read from the end, since a name may have commas, as in "Siti Aminah, S.Pd.".
fn read_line(line: Str) -> Traveler? {
  row = try rows.split_unnumbered(line)
  var cells = row.cells
  while cells.last() == "" { _ = cells.pop() }
  uses_wheelchair = unicode.lower(single_spaced(try cells.last())) is "wheelchair" | "kursi roda"
  if uses_wheelchair { _ = cells.pop() }
  age = try Age.of(try (try cells.pop()).to_int())
  sex = try read_sex(unicode.lower(try cells.pop()))
  name = try read_name(cells, row.separator)
  Traveler { name, sex, age, uses_wheelchair }
}

// Only a comma can split a name. After any other separator, a second cell is some other column.
fn read_name(cells: [Text], separator: u8) -> Name? {
  parts = cells.filter(cell => not cell.is_empty())
  if parts.size > 1 and separator != ',' { return none }
  web.name_from(parts.join(", "))
}

// Its words, with one plain space between them, whatever spaces there were.
fn single_spaced(text: Str) -> Text {
  var plain = ""
  for c in text.chars {
    plain.push_char(if c.is_space() { ' ' } else { c })
  }

  plain.words().list().join(" ")
}

// P is "perempuan", as on Indonesian papers. A list that uses P for "pria" has W for its women, so
// W is refused, which stops that list from being read with its men as women.
table read_sex(word: Str) -> Sex? {
  "f" or "female" or "woman" or "p" or "perempuan" or "wanita" => :woman
  "m" or "male" or "man" or "l" or "laki-laki" or "pria" => :man
  else => none
}

// What a line has to share with a traveler to be taken for them.
data Identity { age: Age, sex: Sex, name_key: Text }

fn identity(traveler: Traveler) -> Identity {
  Identity { age: traveler.age, sex: traveler.sex, name_key: name_key(traveler.name) }
}

fn name_key(name: Str) -> Text {
  plain = unicode.name_key(single_spaced(rows.after_all_numbers(name)))
  plain.replace("‘", "'").replace("’", "'").replace("`", "'")
}

// `skipped` has the names of those who are on the trip already, as they're spelled there.
// `lacking_wheelchairs` has those of them who have no wheelchair, though their line gives them one.
pub data Sifted {
  newcomers: List<Traveler> = [],
  skipped: List<Name> = [],
  lacking_wheelchairs: List<Name> = [],
}

// Namesakes exist, so each traveler accounts for one line only, the first that matches.
pub fn sift(listed: [Traveler], booked: Web) -> Sifted {
  claim result.newcomers.size + result.skipped.size == listed.size

  // It adds just as many of each name, sex and age as the list has more than the trip.
  claim every who: Identity {
    result.newcomers.count(it => identity(it) == who) == max(
      0,
      listed.count(it => identity(it) == who)
        - booked.travelers.values().count(it => identity(it) == who),
    )
  }

  var unmatched = booked.travelers.values().map(it => (identity(it), it))
  var sifted = Sifted {}
  for at, line in listed {
    invariant every who: Identity {
      surplus = listed[..at].count(it => identity(it) == who)
        - booked.travelers.values().count(it => identity(it) == who)
      sifted.newcomers.count(it => identity(it) == who) == max(0, surplus)
        and unmatched.count(it => it.0 == who) == max(0, -surplus)
    }

    // Of several namesakes, a line is taken for one who agrees with it about a wheelchair.
    wanted = identity(line)
    agreeing =
      unmatched.find_where(it => it.0 == wanted and it.1.uses_wheelchair == line.uses_wheelchair)
    position = agreeing else unmatched.find_where(it => it.0 == wanted) else {
      sifted.newcomers.push(line)
      continue
    }

    traveler = unmatched.remove(position).1
    sifted.skipped.push(traveler.name)
    if line.uses_wheelchair and not traveler.uses_wheelchair {
      sifted.lacking_wheelchairs.push(traveler.name)
    }
  }

  sifted
}
