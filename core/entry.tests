// The entry's fields, with bars between them.
fn fields(text: Str) -> Text {
  entry = Entry.parse(text, 7) catch problem { return problem.message }
  reference = if entry.says_see_above { "|see above" } else { "" }
  "{entry.number}|{entry.quantity}|{entry.description}{reference}"
}

test fields {
  "BOLT 4"                         => "BOLT|4|"
  "4711   0.50  m   Brake cable "  => "4711|0.5|m Brake cable"
  "ÖSE 1/3"                        => "ÖSE|1/3|"
  `"M6 BOLT" 4`                    => "M6 BOLT|4|"
  `"1/2"" PIPE" 4 Copper`          => `1/2" PIPE|4|Copper`
  `PIPE-1/2" 4`                    => `PIPE-1/2"|4|`
  "WHEEL 2 see above"              => "WHEEL|2||see above"
  "WHEEL 2 Road wheel (See Above)" => "WHEEL|2|Road wheel|see above"
  "WHEEL 2 SEE ABOVE, for details" => "WHEEL|2||see above"
  "WHEEL 2 Road wheel(see above)"  => "WHEEL|2|Road wheel|see above"
  `PIPE 2 Bore 1/2" “see-above”`   => `PIPE|2|Bore 1/2"|see above`
  "MAP 1 Müggelsee above Berlin"   => "MAP|1|Müggelsee above Berlin"
  "TANK 1 Tennessee above ground"  => "TANK|1|Tennessee above ground"
  ""                               => "line 7: there's no part number"
  "BOLT"                           => "line 7: BOLT has no quantity"
  "WHEEL see above"                => "line 7: expected a quantity after WHEEL, but found see"
  "BOLT 1,500"                     => "line 7: expected a quantity after BOLT, but found 1,500"
  "…BOLT 4"                        => "line 7: if …BOLT is a part number, put it in double quotes"
  `"M6 BOLT 4`                     => "line 7: a part number is badly quoted"
  `"M6"4 2`                        => "line 7: a part number is badly quoted"
  `"" 4`                           => "line 7: a part number is badly quoted"
}

test is_see_above {
  "see above"         => true
  "(SEE  ABOVE)"      => true
  "see above 2"       => false
  "WHEEL 2 see above" => false
}
