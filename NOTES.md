# Notes

## Rules that must always hold
1. Whatever is read, from a plain report or a table, can be rewritten. What's written reads back,
   with exactly as much of every basic part. Nothing is rounded, and nothing overflows.
2. If the quantities could be per parent or totals, and it makes a difference, I'm asked. The
   library never guesses.
3. A convention that a repeated assembly contradicts is never used, even if I choose it.
4. An assembly that contains itself, or has two conflicting definitions, is refused, and I'm told
   the lines.
5. An abbreviated report lists each assembly's contents once, and an expanded one lists them at
   every use.
6. A damaged, deep or very repetitive report gives me an answer or an error, and not a crash.
7. Wherever the pages break, I get the same assemblies and totals, or the same problem about the
   same rows.
8. In a plain report, a line with a number after its quantity is only read if wide gaps set the
   quantity apart.
9. Quantities in two different units are never added together. A unit is a listed one, or any other
   text in a table's unit cell.
10. A table that's accepted gives the same assemblies and totals as a plain report of the same rows,
    whatever its separator, column order or ignored columns.
11. Well-quoted titles never change which columns are read, or hide a stated convention.
12. When zeros are left out, the lines that are written keep their order, levels, quantities and
    descriptions. A part whose lines are all left out counts as 0, and the list still has its zeros.
13. A basic part's line is never written with words from its rows in another assembly.

## Other rules
- One report has one convention. A report that fits neither convention throughout is refused.
- An assembly that's repeated with neither contents nor "see above" is a conflict.
- A fraction doesn't rule out totals. Only repeated assemblies count as evidence.
- Totals are for the top line's quantity. Under `BIKE 10`, a total of 20 wheels is 2 for each bike.
- Part numbers are compared exactly, so `wheel` and `WHEEL` are two parts.
- A report may have several top-level parts. Its totals cover all of them.
- Two listings of an assembly agree whatever the order of their lines.
- "see above" is accepted if the definition is below, or is of a basic part. It's refused if there's
  no definition, or if the line has contents too. Any punctuation may touch its two words, and text
  after them is dropped.
- A basic part may have a quantity of 0. An assembly may not.
- The list gives each part one description, which is that of its first row with a unit, or else the
  first that has one. Comments, headings and page lines aren't written back.
- A plain heading has to name the level if there is one, then the part, and then the quantity. One
  that may have the level or the part later, such as `Part Qty Level` or `Item Qty Part`, is refused.
  One with the word `UOM`, `Units`, `U/M` or `UM` anywhere but straight after the quantity is a bad
  line. The same goes for `Unit`, unless the next word is `Price` or `Cost`. Letter case and a last
  full stop don't matter.
- One heading that names no level is enough to refuse row numbers, even if another above the first
  part names one. A comment counts for that even if its unit column is misplaced.
- A page line's N and M are whole words, so `Page 2.5`, `Page 2,` and `Sheet 2 of 3mm` aren't page
  lines.
- A level may not jump by more than one, or be lower than the first part's.
- In a plain report, indenting by spaces alone is refused.
- Unless the first part has a level number of one or two digits, a plain line is refused if it begins
  with a word such as `1.2` or `002`, and its third word could be a quantity. A part number like
  that needs quotes, as in `"1.2"  4  12 mm bolt`, unless dots come before it.
- A second number still counts if "see above" touches it, as in `WHEEL 1 500(see above)`. A line
  that has another problem too, such as its level, is refused for that one.
- A form feed ends a row as a line end does, but doesn't count in line numbers.
- In a plain report, a vertical tab, U+0085, U+2028 or U+2029 with text on both sides is refused,
  since it might end a row or only wrap a description.
- Only one problem is reported at a time. A cycle is reported ahead of a conflict in quantities.
- For each link of a cycle, the lines named are those of the first place that puts the one part
  inside the other.
- A repeated assembly is compared with its first listing, so a conflict names that one.

### Tables
- Spaces round a cell's text are dropped inside its quotes too. A tab or a no-break space in a part
  number is read as a space, as it is in a plain report. One that has only zero-width characters
  counts as empty.
- A vertical tab, U+0085, U+2028 or U+2029 never ends a row. Inside a part number it counts as a line
  end, and elsewhere as a space.
- A title is well quoted if it is so with the heading's separator. One that's badly quoted is skipped
  a line at a time, and a heading that's badly quoted is refused.
- A title that has cells in quotes is never taken for a heading with another separator, so long as
  the table has a heading below it.
- Titles that state both conventions are a bad line. Stating the same one twice is allowed.
- A column's name may be wrapped or have wider spaces. A copy of the heading may differ in those
  ways, in letter case and in last full stops.
- A column that has a name of the caller's has only the purpose that the caller gave it, so `Item`
  can be the part. A level column is used ahead of an outline, even one that the caller named.
- Any punctuation may touch the word `Level` or `Lvl` in an ignored column's name, as in `BOM_Level`,
  but not a letter or a digit. A bad row is reported ahead of that refusal.
- Levels and outline numbers have no signs, and may have any leading zeros. A level's dots, if it has
  any, have to match its number. Outline numbers may repeat, skip or be out of order.
- A row with both a bad level and a bad part or quantity is refused as a bad line.
- A unit cell is a listed unit if it has just that spelling, with any brackets or punctuation that a
  description allows. So `pcs.` is pieces, and `m roll` is a unit of its own.
- "see above" doesn't count in a unit cell. A description that has those words because of its unit
  cell is written back only as far as them, so that it isn't taken for a reference.
- A unit cell that's only punctuation doesn't hide a listed unit after it in a written line. If a
  part's lines would so read back in two units, as `() m` and `() cm` would, the descriptions in
  all but one of those units are written in double quotes.
