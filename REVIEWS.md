# Reviews

## 2027-01-09, at 26aae02
**One bug was found.** It needs an unusual table, but it can give a wrong order with no warning. Each
line of a report is in its own backquotes.

### Bug: a table's title can hide or change its heading
NOTES.md says that a title "never hides the heading", and README.md that lines above the heading are
skipped. Each case needs a wrapped or badly quoted title, and a column name that has a bare inch mark
or begins with the separator. The titles below are well quoted, unless it says otherwise. Each table
is read by `planner totals FILE --table`.

- **Metres are added to centimetres.** `"Acme Cycles,`, `Leeds,",,,,`, `UOM,Dia",Level,Part,Qty`,
  `,,0,A,1`, `m,,1,H,2`, `,,1,K,1`, `cm,,2,H,50` should be refused as a conflict, with lines 5 and 7,
  by rule 10. It is without the comma after Leeds. **It totals H 52.** So it does with the one badly
  quoted title `Acme,"Draft`.
- **A stated convention is lost.** `"Acme`, `",,,`, `Quantities: total,,,`, `Dia",Level,Part,Qty`,
  `,0,A,1`, `,1,WHEEL,2`, `,2,SPOKE,72` should total SPOKE 72, and be refused with `--per-parent`. It
  is so with the title `"Acme",,,`. It asks for a choice, and **with `--per-parent` it totals SPOKE 144.**
- **A sound table is refused.** `"Acme`, `",,,`, `Level,Dia","Part`, `No.",Qty`, `0,,A,1`, `1,,B,2`
  should total B 2, as it does with the title `"Acme",,,`. It's refused for having no heading, and so
  it is with the badly quoted title `"Acme`. With every quote in order, `"Acme`, `",,,`,
  `",x",Level,Part,Qty`, `,0,A,1`, `,1,B,2` should total B 2 too. It's refused with "line 4: the
  heading has 5 cells, but this row has 4", though the heading has 4.

### What was tried
Everything went through C++, and was chosen to differ from the review below.
- 300,000 exports of one known list, with odd titles and ignored columns, a supplier's own names and
  decimal commas. Python's csv module wrote two thirds of them. 701 were wrongly refused, and each of
  those had a wrapped title. The rest had the right total.
- 100,000 small reports, of which 72,000 are refused, laid out again with page lines, form feeds,
  wrapped cells and each kind of line end. Each gave the same answer, or the same problem and rows.
- About 30 large shapes, most of 300,000 lines or more, with many conflicts, cycles, ties, forward
  references, empty rows, quoted titles or 16-digit decimals. Each took under 7 s.
- The library as a guest: before and after `main`, after `fork`, in a shared library, on a 64 KiB
  stack, with 200,000 lists alive, and with lists that outlive their threads. 300,000 rounds of calls
  leaked nothing, and the memory in use kept to `max_memory`.
- About 80 cases by hand, of odd quantities, levels, options and layouts.

### More gaps for the owner to decide
Each was seen, follows a rule that's written down, and gives no warning.

1. **A blank quantity takes the next column's number.** The plain report `Part  Qty  Unit Price`,
   `A  1`, `.GLUE       4.50` totals GLUE 4.5. So it does with tabs, where the empty cell is plain to see.
2. **"See above" in a table's part cell makes a new part.** Read per parent, `Level,Part,Qty`,
   `0,BIKE,1`, `1,WHEEL,2`, `2,SPOKE,36`, `1,KIT,1`, `2,WHEEL (see above),1` totals SPOKE 72 and not
   108, and orders 1 of `WHEEL (see above)`. Should that be refused?
3. **Rewriting loses what differs between a part's lines.** `A 1`, `.TUBE 2 x 500 mm`, `.K 1`,
   `..TUBE 3 x 800 mm` is written with `..TUBE  3  x 500 mm`. And `see above, but with 4 SPOKE` is
   written as just `see above`.
4. **An assembly that's defined on its own is ordered too.** `BIKE 1`, `.WHEEL 2 see above`,
   `WHEEL 1`, `.SPOKE 36` totals SPOKE 108, where the supplier probably meant 72.
5. **A level such as `002` isn't refused if it has dots.** Read per parent, `.001  4711  1`,
   `..002  4712  4` orders 22,198,232 of a part called 002, and not 4 of 4712.

## 2027-01-09, at 807164d
**No bug was found.** The gaps below are for the owner to decide.

### What was tried
Everything went through the C++ interface.
- 470,000 plain reports and tables built from known answers, with zeros, fractions, split lines,
  "see above" and page breaks. The 380,000 that didn't ask for a choice had the right totals, and the
  right lines in all 16 ways of writing, with and without zeros.
- 1.7 million reports of odd text, such as quotes, rare spaces and words like `Page` and `Unit`. None
  crashed. Each that was accepted was rewritten, and came out the same when rewritten again.
- `max_bytes` at the exact length and one less, and four threads that share a list or read under many
  memory limits, with the address and thread sanitizers.
- A million rows, a million columns, 50,000 levels, a quantity of 100,000 digits, and the same table
  twice in one file. Each took under 5 s.

### Gaps for the owner to decide
Each was seen, and follows a rule or a limit that's written down. The worst come first, and 1 to 6
give a wrong order with no warning. Each line of a report is in its own backquotes, and → is a tab.

1. **Units are missed under another column name.** The table `Level,Part,Qty,Unit of Measure`,
   `0,A,1,EA`, `1,H,2,m`, `1,K,1,EA`, `2,H,50,cm` totals H 52. So it does with `Units` or `U/M`. In a
   plain report, case 6 of the zeros ticket still totals 52 if its heading ends in `Units`, `U/M`,
   `Unit:` or `(Unit)`, or in the two columns `Unit→Price`. Should those be refused too?
2. **Row numbers are taken for levels, and the other way round.** The flat list `#  Part  Qty`,
   `1  FRAME  1`, `2  SEAT  1`, `3  BOLT  4` totals only BOLT 4, since its heading is a comment. So it
   does under `Part Qty`, which names no level. The table `Item,BOM Level,Part,Qty`, `1,0,BIKE,1`,
   `2,1,WHEEL,2`, `3,2,SPOKE,36` is read as flat, and orders BIKE 1, WHEEL 2 and SPOKE 36.
3. **A unit that isn't listed is rewritten as another.** `A 1`, `.H 2 kg`, `.K 1`, `..H 5 tonnes` is
   written with `..H  5  kg`. Likewise `500 cm²` becomes `500  m²`.
4. **Footers become parts.** Read per parent, `BIKE 1`, `.WHEEL 2`, `..RIM 1`, `Page: 2`, `.SEAT 1`
   totals SEAT 2. So it does with `Page 2.`, and `Rev 3` makes it 3. `Sheet 2/3` is 2/3 of a Sheet.
5. **A table can lose rows.** `Level,Part,Qty/Assy`, `0,A,1`, `1,B,4`, `Level,Part,Qty`, `0,C,1`,
   `1,D,2` has no B, since all above the second heading counts as titles. Two unescaped ditto marks
   make one cell, so `Level→Part→Description→Qty`, `0→A→→1`, `1→C→"→5`, `1→D→"→6` has 6 of C and no D.
6. **The wrong number is the quantity.** `.WIRE 1 500m` and `.TAPE 1 ½` are 1, and `.DIN  933  4` is
   933 of DIN. The owner has already accepted these.
7. **A line that's left out still lends its description.** With `--omit-zeros`, `BIKE 1`,
   `.BELL 0 Deleted, do not order`, `.KIT 1`, `..BELL 2 Brass bell` is written with
   `..BELL  2  Deleted, do not order`. It's the same without the option, but there the zero line shows
   where the words came from. Should a line that isn't 0 give the description?
8. **Some zeros can't be left out.** An option that has contents, as in `BIKE 1`,
   `.RACK 0 Not fitted`, `..BOLT 4`, gets the whole report refused. And `.KIT 1`, `..DWG 0` keeps its
   zero, which is the open question in NOTES.md.
9. **Decimals alone can reach the slow case that README.md gives for fractions.** Take a report in
   totals with 15,000 mixes of the same five ingredients, each mix used once more by "see above", and
   every weight random, to three decimals. Its 105,000 lines took 105 s to total and 215 s to
   abbreviate. Python's fractions give the same totals in 3 s. With 1,000 mixes it's under a second,
   so this only matters if suppliers send lists like the large one.
