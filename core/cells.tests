import ./lines { lines_of }

// The first row's cells, with bars between them.
fn cells(text: [u8]) -> Text {
  record = Record(lines_of(text), :comma)
  if record.fault is some(fault) { fault.name } else { record.cells.join("|") }
}

test cells {
  ""                      => ""
  "a,,b,"                 => "a||b|"
  " a b\t,\u{a0}c;d "     => "a b|c;d"
  `"a,b", " c " ,""`      => "a,b|c|"
  `"26"" road",""""`      => `26" road|"`
  `3/4" label,a"",b"`     => `3/4" label|a""|b"`
  "a,b\nc"                => "a|b"
  "a,b\rc"                => "a|b"
  "\u{feff}a,b\u{c}c"     => "a|b"
  "\"a\r\n\r\nb\n\",c\nd" => "a\n\nb\n|c"
  "a,\"b\nc"              => "unclosed_quote"
  `"a""`                  => "unclosed_quote"
  `"a" b,c`               => "text_after_quote"
  `"a" "b"`               => "text_after_quote"
}

test "a tab that separates cells isn't a space round one" {
  expect Record(lines_of("\t \"a\tb\" \t\t\"c\"\t"), :tab).cells == ["", "a\tb", "", "c", ""]
}

test "a row has the number of its first line, and a form feed isn't counted" {
  lines = lines_of("a\u{c}b\r\n\"c\nd\"\ne")
  expect Record(lines[1..], :comma).line == 1
  expect Record(lines[2..], :comma)
    == Record { line: 2, cells: ["c\nd"], height: 2, has_quoted_cell: true }
  expect Record(lines[4..], :comma).line == 4
}

test "every line of a row has to be UTF-8" {
  expect cells(concat([each("a,", "a,\"b\n"), [0xe9], "\""])) == "not_utf8"
}

fn only_text(text: Str) -> Text? { Record(lines_of(text), :comma).only_text() }

test only_text {
  ",\"a\n b\",\"\n\"" => "a b"
  "a,,b"              => none
  ", ,"               => none
  `a,"`               => none
}
