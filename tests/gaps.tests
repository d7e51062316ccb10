// A space may be inside a quantity or a part number as well as between them, so a line with two
// numbers in a row can be read in several ways. Only wide gaps say which is meant.

import ../parts { Problem, read_report }

table Gap           | written: Str     | is_wide: Bool {
  space             | " "              | false
  no_break          | "\u{a0}"         | false
  narrow_no_break   | "\u{202f}"       | false
  thin              | "\u{2009}"       | false
  tab               | "\t"             | true
  two_spaces        | "  "             | true
  two_of_other_kind | "\u{a0}\u{2009}" | true
  space_and_tab     | " \t"            | true
}

// What comes before the part number, on the report's second line.
table Start | written: Str {
  top_level | "A 1\n"
  dot       | "A 1\n."
  loose_dot | "A 1\n\t.\t"
  number    | "0 A 1\n1 "
  column    | "0 A 1\n\u{a0}1\t\t"
}

table PartNumber | written: Str   | meant: Str {
  word           | "BOLT"         | "BOLT"
  accented       | "ÖSE"          | "ÖSE"
  digits         | "4711"         | "4711"
  quoted         | `"BOLT"`       | "BOLT"
  with_number    | `"DIN 933"`    | "DIN 933"
  with_wide_gaps | `"M  4  x"`    | "M  4  x"
  with_tab       | "\"DIN\t933\"" | "DIN 933"
}

table Word    | written: Str           | is_quantity: Bool {
  whole       | "500"                  | true
  same        | "4"                    | true
  zeros       | "000"                  | true
  decimal     | "0.25"                 | true
  bare_point  | ".5"                   | true
  fraction    | "1/2"                  | true
  beyond_int  | "99999999999999999999" | true
  with_unit   | "12mm"                 | false
  with_inches | `1/2"`                 | false
  name        | "Hex"                  | false
}

table Ending  | written: Str {
  nothing     | ""
  padding     | " \t "
  description | " mm"
  columns     | "\t7\tHex bolt"
}

// Returns how much of this part the report needs.
fn total_of(number: Str, report: Str) -> Text? {
  read_report(report, none).totals().first_where(item => item.number == number)?.amount.text
}

test "a number may follow a quantity just when wide gaps set the quantity apart" (
  start: Start,
  number: PartNumber,
  next: Word,
  ending: Ending,
) {
  for before in Gap.all {
    for after in Gap.all {
      line = "{number.written}{before.written}4{after.written}{next.written}{ending.written}"
      report = start.written + line
      if not next.is_quantity or (before.is_wide and after.is_wide) {
        expect total_of(number.meant, report) == "4"
      } else {
        expect read_report(report, none) fails Problem { kind: :bad_line, lines: [2], .. }
      }
    }
  }
}

test "however its columns are spaced, I never get a piece of the quantity or the part number" (
  start: Start,
  ending: Ending,
) {
  (space, column) = (each(Gap.all.filter(gap => not gap.is_wide)), each(Gap.all))
  (number, quantity) = each(
    ("SPOKE", "1 500"),
    ("SPOKE", "2 000 000"),
    ("TAPE", "1 000.5"),
    ("TAPE", "1 1/2"),
    ("DIN 933", "4"),
    ("ISO 4017 8.8", "1/3"),
  )
  cells = [number, quantity].map(cell => cell.replace(" ", space.written))
  report = "{start.written}{cells.join(column.written)}{ending.written}"
  expect read_report(report, none) fails Problem { kind: :bad_line, lines: [2], .. }
}
