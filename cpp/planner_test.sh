#!/bin/sh
# Tests the small caller, whose path is the argument. It runs in the package's folder.
set -eu

planner=$1
work=$(mktemp -d)
trap 'rm -r "$work"' EXIT

# expect CODE TEXT ARGUMENT... runs the planner, and compares its exit code and all that it prints.
expect() {
  wanted_code=$1 wanted_text=$2 code=0
  shift 2
  "$planner" "$@" >"$work/printed" 2>&1 || code=$?
  printf '%b' "$wanted_text" | diff - "$work/printed"
  [ $code = "$wanted_code" ] || { echo "planner $*: exited with $code"; exit 1; }
}

bicycle_totals='FRAME\t1\nRIM\t3\nSPOKE\t114\nTAPE\t5.7\n'
expect 0 "$bicycle_totals" totals samples/bicycle.txt
"$planner" abbreviate samples/bicycle.txt >"$work/short"
"$planner" expand "$work/short" --write-totals --numbers >"$work/long"
expect 0 "$bicycle_totals" totals "$work/long"

expect 3 "samples/trailer.txt: lines 2, 3: choose a convention: one AXLE has 4 WHEEL if the \
quantities are per parent, or 2 if they're totals
Run this again with --per-parent or --total.\n" totals samples/trailer.txt
expect 0 'NUT\t180\n' totals samples/trailer.txt --per-parent
expect 0 'NUT\t25\n' totals samples/trailer.txt --total
expect 0 'Quantities: total\n0  TRAILER  1\n1  AXLE  2\n2  WHEEL  4\n3  NUT  20\n1  WHEEL  1\n2  NUT  5\n' \
  expand samples/trailer.txt --total --write-totals --numbers

printf 'DRAWING 0\nA 1\n.B 0\n.C 2\n' >"$work/zeros"
expect 0 'Quantities: per parent\nDRAWING  0\nA  1\n.B  0\n.C  2\n' abbreviate "$work/zeros"
expect 0 'Quantities: per parent\nA  1\n.C  2\n' abbreviate "$work/zeros" --omit-zeros
expect 0 'Quantities: total\n0  A  1\n1  C  2\n' \
  expand "$work/zeros" --omit-zeros --write-totals --numbers
expect 0 'B\t0\nC\t2\nDRAWING\t0\n' totals "$work/zeros" --omit-zeros

printf 'A 1\n.B 1\n..A 1\n' >"$work/cycle"
expect 1 "$work/cycle: lines 1, 2, 3: A contains itself: A > B > A\n" totals "$work/cycle"
expect 1 "$work/missing: can't open it\n" totals "$work/missing"

expect 0 'DIN 933\t1\nSPOKE\t108\n' totals samples/wheels.csv --table
expect 0 'Quantities: per parent
BIKE  1  EA Touring bicycle
.WHEEL  2  EA Wheel, 26" road
..SPOKE  36  EA Spoke
.KIT  1  EA Spares kit
..WHEEL  1  see above
.."DIN 933"  1  BOX M6 x 20 bolt\n' abbreviate samples/wheels.csv --table
expect 0 'Quantities: per parent
RAHMEN  1  Stück Rahmen, lackiert
.LACK  0.25  l Decklack
.ROHR  3  Stück Stahlrohr\n' expand samples/rahmen.csv --decimal-commas --outline-column Pos \
  --part-column Sachnummer --quantity-column Menge --description-column Benennung --unit-column ME

printf 'Stufe\tPart\tQty\n0\tW\t2\n1\tX\t6\n' >"$work/table"
expect 0 'X\t12\n' totals "$work/table" --level-column Stufe --per-parent
expect 1 "$work/table: the table has no heading with columns for the level (Level, Lvl) or outline \
(Item, Item No.) and the part (Part, Part No., Part Number, Component) and the quantity (Qty, \
Quantity)\n" totals "$work/table" --table

usage="$("$planner" 2>&1 || true)\n"
expect 2 "$usage" totals "$work/table" --level-column
expect 2 "$usage" totals "$work/table" --level-column Stufe --level-column Ebene
expect 2 "$usage" totals "$work/table" --cost-column Preis
