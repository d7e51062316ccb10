# Reviews

## 2027-01-09, at 807164d
**No bug was found.** The gaps below are for the owner to decide.

### What was tried
Everything went through the C++ interface.
- 470,000 plain reports and tables built from known answers, with zeros, fractions, split lines,
  "see above" and page breaks. The 380,000 that didn't ask for a choice had the right totals, and the
  right lines in all 16 ways of writing, with and without zeros.
- 1.7 million reports of odd text, such as quotes, rare spaces and words like `Page` and `Unit`. None
  crashed. Each that was accepted was rewritten, and came out the same when rewritten again.
- `max_bytes` at the exact length and one less, and four threads that share a list or read under many
  memory limits, with the address and thread sanitizers.
- A million rows, a million columns, 50,000 levels, a quantity of 100,000 digits, and the same table
  twice in one file. Each took under 5 s.

### Gaps for the owner to decide
Each was seen, and follows a rule or a limit that's written down. The worst come first, and 1 to 6
give a wrong order with no warning. Each line of a report is in its own backquotes, and → is a tab.

1. **Units are missed under another column name.** The table `Level,Part,Qty,Unit of Measure`,
   `0,A,1,EA`, `1,H,2,m`, `1,K,1,EA`, `2,H,50,cm` totals H 52. So it does with `Units` or `U/M`. In a
   plain report, case 6 of the zeros ticket still totals 52 if its heading ends in `Units`, `U/M`,
   `Unit:` or `(Unit)`, or in the two columns `Unit→Price`. Should those be refused too?
2. **Row numbers are taken for levels, and the other way round.** The flat list `#  Part  Qty`,
   `1  FRAME  1`, `2  SEAT  1`, `3  BOLT  4` totals only BOLT 4, since its heading is a comment. So it
   does under `Part Qty`, which names no level. The table `Item,BOM Level,Part,Qty`, `1,0,BIKE,1`,
   `2,1,WHEEL,2`, `3,2,SPOKE,36` is read as flat, and orders BIKE 1, WHEEL 2 and SPOKE 36.
3. **A unit that isn't listed is rewritten as another.** `A 1`, `.H 2 kg`, `.K 1`, `..H 5 tonnes` is
   written with `..H  5  kg`. Likewise `500 cm²` becomes `500  m²`.
4. **Footers become parts.** Read per parent, `BIKE 1`, `.WHEEL 2`, `..RIM 1`, `Page: 2`, `.SEAT 1`
   totals SEAT 2. So it does with `Page 2.`, and `Rev 3` makes it 3. `Sheet 2/3` is 2/3 of a Sheet.
5. **A table can lose rows.** `Level,Part,Qty/Assy`, `0,A,1`, `1,B,4`, `Level,Part,Qty`, `0,C,1`,
   `1,D,2` has no B, since all above the second heading counts as titles. Two unescaped ditto marks
   make one cell, so `Level→Part→Description→Qty`, `0→A→→1`, `1→C→"→5`, `1→D→"→6` has 6 of C and no D.
6. **The wrong number is the quantity.** `.WIRE 1 500m` and `.TAPE 1 ½` are 1, and `.DIN  933  4` is
   933 of DIN. The owner has already accepted these.
7. **A line that's left out still lends its description.** With `--omit-zeros`, `BIKE 1`,
   `.BELL 0 Deleted, do not order`, `.KIT 1`, `..BELL 2 Brass bell` is written with
   `..BELL  2  Deleted, do not order`. It's the same without the option, but there the zero line shows
   where the words came from. Should a line that isn't 0 give the description?
8. **Some zeros can't be left out.** An option that has contents, as in `BIKE 1`,
   `.RACK 0 Not fitted`, `..BOLT 4`, gets the whole report refused. And `.KIT 1`, `..DWG 0` keeps its
   zero, which is the open question in NOTES.md.
9. **Decimals alone can reach the slow case that README.md gives for fractions.** Take a report in
   totals with 15,000 mixes of the same five ingredients, each mix used once more by "see above", and
   every weight random, to three decimals. Its 105,000 lines took 105 s to total and 215 s to
   abbreviate. Python's fractions give the same totals in 3 s. With 1,000 mixes it's under a second,
   so this only matters if suppliers send lists like the large one.
