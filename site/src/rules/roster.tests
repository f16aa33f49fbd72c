test "commas, semicolons and a spreadsheet's tabs are all read" {
  roster = read("Siti Aminah, S.Pd., P, 71, Kursi roda\n\n  Budi;male;40\r\nH. Karto\tL\t88\t\n")
  expect roster.unread_lines == []
  expect roster.travelers == [
    Traveler { name: "Siti Aminah, S.Pd.", sex: :woman, age: 71, uses_wheelchair: true },
    Traveler { name: "Budi", sex: :man, age: 40 },
    Traveler { name: "H. Karto", sex: :man, age: 88 },
  ]
}

test "a line that lacks something is reported, and never guessed at" {
  roster = read("Name, Sex, Age\nAni, F, 30\n\nBudi, 40\n, F, 30\nSri, W, 66\nKarto, M, 121\n,,")
  expect roster.travelers.size == 1 and roster.unread_lines == [1, 4, 5, 6, 7, 8]
}

test "every line that isn't blank is either read or reported" (text: Text) {
  roster = read(text)
  expect roster.travelers.size + roster.unread_lines.size
    == text.lines().count(line => not unicode.trim(line).is_empty())
}

test "a row number is no part of a name" {
  roster = read(
    "1\tSiti Aminah\tP\t70\n2.;Sri Wahyuni, S.Pd.;P;66;kursi roda\n3, Budi Santoso, S.E., L, 40"
  )
  expect roster.unread_lines == []
  expect roster.travelers == [
    Traveler { name: "Siti Aminah", sex: :woman, age: 70 },
    Traveler { name: "Sri Wahyuni, S.Pd.", sex: :woman, age: 66, uses_wheelchair: true },
    Traveler { name: "Budi Santoso, S.E.", sex: :man, age: 40 },
  ]
}

test "a line with a column too many, or with a row number and no name, is reported" {
  line = each(
    "Siti Aminah\tC1234567\tP\t70",
    "1;Siti Aminah;C1234567;P;70",
    "1\t2\tSiti Aminah\tP\t70",
    "7\tP\t70",
    "\t7\tP\t70",
    "7., P, 70",
    "7) , P, 70",
    "1.\t2\tSiti Aminah\tP\t70",
    "7,,,P,70",
  )
  expect read(line) == Roster { travelers: [], unread_lines: [1] }
}

// The name that's read from a line, if it can be read.
fn name_in(line: Str) -> Text? {
  read(line).travelers.first().map(traveler => "{traveler.name}")
}

test name_in {
  "\tSiti Aminah\t\tP\t70"                   => "Siti Aminah"
  "\t1\tSiti Aminah\tP\t70"                  => "Siti Aminah"
  "1,,Siti Aminah,,P,70"                     => "Siti Aminah"
  "Siti Aminah, S.Pd., P, 71"                => "Siti Aminah, S.Pd."
  "123456789012345678901234567890;Siti;P;70" => "Siti"

  // With a full stop or a bracket, a row number needs no cell of its own.
  "1. Siti;P;70"                             => "Siti"
  "1..;P;70"                                 => "."
  " 12)Siti;P;70"                            => "Siti"
  "1);Siti;P;70"                             => "Siti"
  "1.\tSiti, P, 70"                          => "Siti"
  ";1) Siti;P;70"                            => "Siti"
  `"1. Sri, S.Pd.",P,66`                     => "Sri, S.Pd."
  `1. "Sri, S.Pd.", P, 66`                   => "Sri, S.Pd."

  // None of these begins with a row number.
  "-1;P;70"                                  => "-1"
  ".;P;70"                                   => "."
  "1 Siti;P;70"                              => "1 Siti"
  "Siti 2.;P;70"                             => "Siti 2."

  // A spreadsheet's quotes are no part of a name, but a nickname's are.
  `"Siti Aminah, S.Pd.",P,70`                => "Siti Aminah, S.Pd."
  `"1","Budi",L,40`                          => "Budi"
  `1, "Sri, S.Pd.", P, 66`                   => "Sri, S.Pd."
  `"Siti ""Ani"" Aminah";P;70`               => `Siti "Ani" Aminah`
  `Siti "Ani" Aminah, P, 70`                 => `Siti "Ani" Aminah`
  `"Ani" Aminah, P, 70`                      => `"Ani" Aminah`
  `"Siti, P, 70`                             => none

  // Between commas, an extra column can't be told from a title.
  "Siti Aminah, C1234567, P, 70"             => "Siti Aminah, C1234567"
}

table Separator | text: Str {
  tab           | "\t"
  semicolon     | ";"
  comma         | ","
}

table Pilgrim | written: Str {
  plain       | "Siti Aminah"
  titled      | "Sri, S.Pd."
  numbered    | "Budi 2"
}

type Gap = Int where 0 <= it <= 2

// A row of a manifest. `gap` is how many empty columns stand on each side of the name.
type Row {
  separator: Separator,
  number: (u32, Bool)?,
  pilgrim: Pilgrim?,
  has_passport: Bool,
  gap: Gap,
  is_spaced: Bool,
  is_quoted: Bool,
  sex: Sex,
  age: Age,
  uses_wheelchair: Bool,
}

// A passport is only written where it can be told from a name: after one, and not between commas.
fn Row.shows_passport(self) -> Bool {
  @has_passport and @pilgrim is not none and @separator != :comma
}

fn Row.line(self) -> Text {
  var cells = List<Text>()
  if @number is some((number, has_stop)) { cells.push("{number}{if has_stop { "." } else { "" }}") }
  cells.grow_by(@gap, "")
  if @pilgrim is some(pilgrim) { cells.push(pilgrim.written) }
  cells.grow_by(@gap, "")
  if @shows_passport() { cells.push("C1234567") }
  cells.push(if @sex == :woman { "P" } else { "L" })
  cells.push("{@age}")
  if @uses_wheelchair { cells.push("kursi roda") }
  if @is_quoted { cells = cells.map(cell => "\"{cell}\"") }
  cells.join(if @is_spaced { " {@separator.text} " } else { "{@separator.text}" })
}

test "each row of a manifest gives just the traveler who was written, or is reported" (
  rows: List<Row>,
) {
  var expected = Roster { travelers: [], unread_lines: [] }
  for at, row in rows {
    if row.pilgrim is some(pilgrim) and not row.shows_passport() {
      (sex, age, uses_wheelchair) = (row.sex, row.age, row.uses_wheelchair)
      expected.travelers.push(Traveler { name: pilgrim.written, sex, age, uses_wheelchair })
    } else {
      expected.unread_lines.push(at + 1)
    }
  }

  expect read(rows.map(row => row.line()).join("\n")) == expected
}

// No two of these are the same person.
table Person | name: Str          | age: Age {
  siti       | "Siti Aminah"      | 71
  older      | "Siti Aminah"      | 72
  joined     | "SitiAminah"       | 71
  second     | "Siti Aminah 2"    | 71
  marufah    | "Ma'rufah Nur'ain" | 60
  bare       | "Marufah Nurain"   | 60
}

// Ways to write one line, none of which makes it another person's.
data Style { number: (u8, Ending)?, space: Spacing, apostrophe: Apostrophe, separator: Separator }

table Ending | text: Str {
  stop       | ". "
  bracket    | ") "
  tight      | "."
  wide       | ")\u{a0} "
}

table Spacing | text: Str {
  single      | " "
  double      | "  "
  no_break    | "\u{a0}"
  mixed       | " \u{202f}\u{a0}"
}

table Apostrophe | text: Str {
  straight       | "'"
  opening        | "‘"
  closing        | "’"
  backtick       | "`"
}

fn Style.name(self, person: Person) -> Text {
  person.name.replace(" ", @space.text).replace("'", @apostrophe.text)
}

fn Style.numbered(self, person: Person) -> Text {
  (if @number is some((number, ending)) { "{number}{ending.text}" } else { "" }) + @name(person)
}

fn Style.line(self, person: Person) -> Text {
  [@numbered(person), "P", "{person.age}", "kursi{@space.text}roda"].join(@separator.text)
}

test "however a list is numbered, spaced or punctuated, it adds just those who aren't booked" (
  booked: List<(Person, Style)>,
  listed: List<(Person, Style)>,
) {
  var trip_web = Web(), unmatched = List<Person>()
  for (person, style) in booked {
    _ = trip_web.add(Traveler { name: style.numbered(person), sex: :woman, age: person.age })
    unmatched.push(person)
  }

  var expected = List<Text>()
  for (person, style) in listed {
    match unmatched.find(person) {
      some(at) => _ = unmatched.remove(at)
      none => expected.push(style.name(person))
    }
  }

  roster = read(listed.map(((person, style)) => style.line(person)).join("\n"))
  expect roster.unread_lines == []
  expect sift(roster.travelers, trip_web).newcomers.map(it => "{it.name}") == expected
}

test "a line finds whoever was saved with its row number, wherever that stood" {
  saved: Name = each("1), Siti", "1. 2. Siti")
  var trip_web = Web()
  _ = trip_web.add(Traveler { name: saved, sex: :woman, age: 70 })
  expect sift(read("{saved}, P, 70").travelers, trip_web) == Sifted { skipped: [saved] }
}
