test "commas, semicolons and a spreadsheet's tabs are all read" {
  roster = read("Siti Aminah, S.Pd., P, 71, Kursi roda\n\n  Budi;male;40\r\nH. Karto\tL\t88\t\n")
  expect roster.unread_lines == []
  expect roster.travelers == [
    Traveler { name: "Siti Aminah, S.Pd.", sex: :woman, age: 71, uses_wheelchair: true },
    Traveler { name: "Budi", sex: :man, age: 40 },
    Traveler { name: "H. Karto", sex: :man, age: 88 },
  ]
}

test "a line that lacks something is reported, and never guessed at" {
  roster = read("Name, Sex, Age\nAni, F, 30\n\nBudi, 40\n, F, 30\nSri, W, 66\nKarto, M, 121\n,,")
  expect roster.travelers.size == 1 and roster.unread_lines == [1, 4, 5, 6, 7, 8]
}

test "every line that isn't blank is either read or reported" (text: Text) {
  roster = read(text)
  expect roster.travelers.size + roster.unread_lines.size
    == text.lines().count(line => not unicode.trim(line).is_empty())
}

test "a row number is no part of a name" {
  roster = read(
    "1\tSiti Aminah\tP\t70\n2.;Sri Wahyuni, S.Pd.;P;66;kursi roda\n3, Budi Santoso, S.E., L, 40"
  )
  expect roster.unread_lines == []
  expect roster.travelers == [
    Traveler { name: "Siti Aminah", sex: :woman, age: 70 },
    Traveler { name: "Sri Wahyuni, S.Pd.", sex: :woman, age: 66, uses_wheelchair: true },
    Traveler { name: "Budi Santoso, S.E.", sex: :man, age: 40 },
  ]
}

test "a line with a column too many, or with a row number and no name, is reported" {
  line = each(
    "Siti Aminah\tC1234567\tP\t70",
    "1;Siti Aminah;C1234567;P;70",
    "1\t2\tSiti Aminah\tP\t70",
    "7\tP\t70",
    "\t7\tP\t70",
    "7., P, 70",
    "7,,,P,70",
  )
  expect read(line) == Roster { travelers: [], unread_lines: [1] }
}

// The name that's read from a line, if it can be read.
fn name_in(line: Str) -> Text? {
  read(line).travelers.first().map(traveler => "{traveler.name}")
}

test name_in {
  "\tSiti Aminah\t\tP\t70"                   => "Siti Aminah"
  "\t1\tSiti Aminah\tP\t70"                  => "Siti Aminah"
  "1,,Siti Aminah,,P,70"                     => "Siti Aminah"
  "Siti Aminah, S.Pd., P, 71"                => "Siti Aminah, S.Pd."
  "123456789012345678901234567890;Siti;P;70" => "Siti"

  // None of these is only digits, and so none is a row number.
  "-1;P;70"                                  => "-1"
  "1..;P;70"                                 => "1.."
  ".;P;70"                                   => "."
  "1. Siti;P;70"                             => "1. Siti"

  // Between commas, an extra column can't be told from a title.
  "Siti Aminah, C1234567, P, 70"             => "Siti Aminah, C1234567"
}
