test "commas, semicolons and a spreadsheet's tabs are all read" {
  roster = read("Siti Aminah, S.Pd., P, 71, Kursi roda\n\n  Budi;male;40\r\nH. Karto\tL\t88\t\n")
  expect roster.unread_lines == []
  expect roster.travelers == [
    Traveler { name: "Siti Aminah, S.Pd.", sex: :woman, age: 71, uses_wheelchair: true },
    Traveler { name: "Budi", sex: :man, age: 40 },
    Traveler { name: "H. Karto", sex: :man, age: 88 },
  ]
}

test "a line that lacks something is reported, and never guessed at" {
  roster = read("Name, Sex, Age\nAni, F, 30\n\nBudi, 40\n, F, 30\nSri, W, 66\nKarto, M, 121\n,,")
  expect roster.travelers.size == 1 and roster.unread_lines == [1, 4, 5, 6, 7, 8]
}

test "every line that isn't blank is either read or reported" (text: Text) {
  roster = read(text)
  expect roster.travelers.size + roster.unread_lines.size
    == text.lines().count(line => not unicode.trim(line).is_empty())
}
