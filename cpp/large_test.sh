#!/bin/sh
# Runs very long, deep and repetitive reports through the small caller, whose path is the argument.
set -eu

planner=$1
work=$(mktemp -d)
trap 'rm -r "$work"' EXIT

# A million lines: 10,000 uses of 100 assemblies, in totals. Each part is needed 55,000 times.
awk 'BEGIN {
  print "TOP 1"
  for (use = 0; use < 10000; use++) {
    count = int(use / 100) % 10 + 1
    print ".A" use % 100, count
    for (part = 0; part < 99; part++) print "..P" part, count, "A basic part"
  }
}' >"$work/long"
"$planner" abbreviate "$work/long" >"$work/short"
"$planner" totals "$work/short" >"$work/totals"
[ "$(wc -l <"$work/totals")" -eq 99 ]
[ "$(cut -f2 "$work/totals" | sort -u)" = 55000 ]

# 100,000 levels, which would overflow the stack if anything recursed on them.
awk 'BEGIN { for (level = 0; level < 100000; level++) print level, "P" level, 1 }' >"$work/deep"
"$planner" expand "$work/deep" --numbers >"$work/rewritten"
[ "$(tail -n 1 "$work/rewritten")" = "99999  P99999  1" ]

echo "100000 P0 1" >>"$work/deep"
if "$planner" totals "$work/deep" 2>"$work/error"; then exit 1; fi
grep -q "100000, 100001: P0 contains itself: P0 > P1 > " "$work/error"

# 1,000 lines that would expand to 2^200.
awk 'BEGIN {
  print "P0 1\n.X 1"
  for (n = 1; n <= 200; n++) {
    inner = "..P" (n - 1) " 1 see above"
    print "P" n " 1\n.L" n " 1\n" inner "\n.R" n " 1\n" inner
  }
}' >"$work/doubling"
"$planner" abbreviate "$work/doubling" >"$work/rewritten"
[ "$(wc -l <"$work/rewritten")" -eq 1003 ]
if "$planner" expand "$work/doubling" 2>"$work/error"; then exit 1; fi
grep -q "longer than max_bytes" "$work/error"

# 100,000 uses of an assembly that has 100,000 zeros, which mustn't be looked at for each use.
awk 'BEGIN {
  print "W 1\n.X 1"
  for (n = 0; n < 100000; n++) print ".Z" n, 0
  for (n = 1; n < 100000; n++) print "A" n " 1\n.W 1 see above"
}' >"$work/zeros"
"$planner" expand "$work/zeros" --omit-zeros >"$work/rewritten"
[ "$(wc -l <"$work/rewritten")" -eq 300000 ]

# The million lines as a table, with an outline and a cell that takes two lines.
awk 'BEGIN {
  print "Qty;Description;Part;Item;Unit\n1;;TOP;1;"
  for (use = 1; use <= 10000; use++) {
    count = int((use - 1) / 100) % 10 + 1
    print count ";\"An\nassembly\";A" use % 100 ";1." use ";ea"
    for (part = 1; part <= 99; part++) print count ";A basic part;P" part ";1." use "." part ";BOX"
  }
}' >"$work/table"
"$planner" totals "$work/table" --table >"$work/totals"
[ "$(wc -l <"$work/totals")" -eq 99 ]
[ "$(cut -f2 "$work/totals" | sort -u)" = 55000 ]

# Each of these titles opens a row that would run to the end of the table.
awk 'BEGIN {
  for (n = 0; n < 200000; n++) print "a\",\"b"
  print "Level,Part,Qty\n0,X,2"
}' >"$work/titles"
[ "$("$planner" totals "$work/titles" --table | cut -f2)" = 2 ]

# Each of these titles holds what would be a heading with another separator.
awk 'BEGIN {
  for (n = 0; n < 100000; n++) print "\"a\nLevel;Part;Qty\nLevel\tPart\tQty\n\",,"
  print "Level,Part,Qty\n0,X,2"
}' >"$work/titles"
[ "$("$planner" totals "$work/titles" --table | cut -f2)" = 2 ]
