// test/direction.py checks how the tables are shown.

test "an Arabic name is set apart by marks, which take no room" {
  (open, close) = ("\u{200e}\u{2068}", "\u{2069}\u{200e}")
  (wall, amina) = ("سور", "أمينة")
  expect aligned([["Plan", amina, "In all"], [wall, "10", "59"], ["Hedge", "100000", "1"]]).lines()
    == [
      "Plan    {open}{amina}{close}  In all",
      "{open}{wall}{close}        10      59",
      "Hedge  100000       1",
    ]
}

test "names in Latin script get no marks, whatever their accents, signs or spaces" {
  name = each("Ɗan Saʼadu’s", "pre\u{301}s (2½ ha)", " a\u{a0}b ", "a\u{200b}\u{feff}", "Gero 🌾")
  rows: List<List<Text>> = [["Plan", "Rank", name, "In all"], [name, "", "-1.5", "2"]]
  expect aligned(rows) == unicode.format_table(rows, [:left, :right, :right, :right])
}

test "no Latin letter gets marks" {
  for code in 0..=0x10ffff {
    char = Char.of(u32(code)) else continue
    if unicode.script(char) is :latin { expect isolated("{char}") == "{char}" }
  }
}
