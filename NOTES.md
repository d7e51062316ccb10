# Notes

## Rules that must always hold
1. Whatever is read, from a plain report or a table, can be rewritten. What's written reads back,
   with exactly as much of every basic part. Nothing is rounded, and nothing overflows.
2. If the quantities could be per parent or totals, and it makes a difference, I'm asked. The
   library never guesses.
3. A convention that a repeated assembly contradicts is never used, even if I choose it.
4. An assembly that contains itself, or has two conflicting definitions, is refused, and I'm told
   the lines.
5. An abbreviated report lists each assembly's contents once, and an expanded one lists them at
   every use.
6. A damaged, deep or very repetitive report gives me an answer or an error, and not a crash.
7. Wherever the pages break, I get the same assemblies and totals, or the same problem about the
   same rows.
8. In a plain report, a line with a number after its quantity is only read if wide gaps set the
   quantity apart.
9. Quantities in two different units are never added together. A unit is a listed one, or any other
   text in a table's unit cell.
10. A table that's accepted gives the same assemblies and totals as a plain report of the same rows,
    whatever its separator, column order or ignored columns.
11. Well-quoted titles never change which columns are read, or hide a stated convention.
12. When zeros are left out, the lines that are written keep their order, levels, quantities and
    descriptions. A part whose lines are all left out counts as 0, and the list still has its zeros.
13. A basic part's line is never written with words from its rows in another assembly.

## Other rules
### Assemblies and conventions
- One report has one convention. A report that fits neither convention throughout is refused.
- A fraction doesn't rule out totals. Only repeated assemblies count as evidence.
- Totals are for the top line's quantity. Under `BIKE 10`, a total of 20 wheels is 2 for each bike.
- Part numbers are compared exactly, so `wheel` and `WHEEL` are two parts.
- A report may have several top-level parts. Its totals cover all of them.
- The first part is at the top level. A level may not jump by more than one, or be lower than that.
- Two listings of an assembly agree whatever the order of their lines.
- An assembly that's repeated with neither contents nor "see above" is a conflict.
- "see above" is accepted if the definition is below, or is of a basic part. It's refused if there's
  no definition, or if the line has contents too. Any punctuation may touch its two words, and text
  after them is dropped.
- A basic part may have a quantity of 0. An assembly may not.
- A quantity has no sign or thousands separator, and one and a half is `1.5` or `3/2`.

### Problems
- Only one problem is reported at a time. A cycle is reported ahead of a conflict in quantities.
- For each link of a cycle, the lines named are those of the first place that puts the one part
  inside the other.
- A repeated assembly is compared with its first listing, so a conflict names that one.
- A form feed ends a row as a line end does, but doesn't count in line numbers. Page lines do count.

### Descriptions
- The list gives each part one description, which is that of its first row with a unit, or else the
  first that has one.
- A written line's description is chosen in the same way, from the rows that put its part in that
  assembly, in any of its listings, or at the top level. Rows of 0 are passed over, unless all are
  0. If that gives none, a basic part's line has none, and an assembly's has the list's.
- Comments, headings and page lines aren't written back.

### Units
- These are the listed units, each with its other spellings, which add up:
  - Count: `ea` (`each`, `pc`, `pcs`, piece).
  - Length: `mm` (millimetre), `cm` (centimetre), `m` (metre), `km` (kilometre), `in` (inch), `ft`
    (foot), `yd` (`yds`, yard).
  - Area: `m2` (`m²`).
  - Volume: `m3` (`m³`), `ml` (millilitre), `l` (litre), `gal` (gallon).
  - Weight: `mg` (milligram), `g` (gram), `kg` (`kgs`, kilogram), `oz` (ounce), `lb` (`lbs`, pound).
- A name may be singular or plural, and one that ends in -re may end in -er. Letter case doesn't
  matter. A unit may be in brackets, or have a comma, a colon, a semicolon or a full stop after it.
- A description such as `M3 x 10` or `Foot, rubber` is taken to begin with a unit. Putting `pcs`
  first avoids that.
- Two units for one part are refused as a conflict. A row with no unit is added to any other.

### Plain reports
- Dots may have spaces between them (`. . SPOKE`), and a level number may have its dots
  (`..2 SPOKE`). A report keeps to dots or to numbers. Indenting by spaces alone is refused.
- A part number needs quotes unless it's one word that begins with a letter or a digit, and a quote
  inside them is doubled. Where levels are dots, one that's just one or two digits needs them too.
  `write` adds quotes wherever they're needed.
- Unless the first part has a level number of one or two digits, a line is refused if it begins with
  a word such as `1.2` or `002`, and its third word could be a quantity. A part number like that
  needs quotes, as in `"1.2"  4  12 mm bolt`, unless dots come before it.
- A gap is wide if it has a tab, or two or more spaces, and a no-break or thin space counts as one
  space. Without wide gaps on both sides of the quantity, `SPOKE 1 500`, `TAPE 1 1/2` and
  `DIN 933 4` are refused, whether or not the part number is in quotes. `12mm` and `500,5` aren't
  numbers here.
- A second number still counts if "see above" touches it, as in `WHEEL 1 500(see above)`. A line
  that has another problem too, such as its level, is refused for that one.
- "see above" may be on the line after its assembly.
- Rules of `-` or `=` are skipped.
- A heading has to name the level if there is one, then the part, and then the quantity. One that
  may have the level or the part later, such as `Part Qty Level` or `Item Qty Part`, is refused. One
  with the word `UOM`, `Units`, `U/M` or `UM` anywhere but straight after the quantity is a bad
  line. The same goes for `Unit`, unless the next word is `Price` or `Cost`. Letter case and a last
  full stop don't matter.
- If the first part has a level number above 0, with no dots, the report is refused if any heading
  above it names no level, since its numbers could be row numbers. For this alone, a comment such as
  `#  Part  Qty` counts as a heading, even if its unit column is misplaced.
- A page line is skipped anywhere. It may have spaces before it and more words after it, in any
  letter case. Its N and M are whole words of digits, so `Page 2.5`, `Page 2,` and `Sheet 2 of 3mm`
  aren't page lines. With a level mark or in quotes, as in `.Page 40` or `"Page" 2`, Page and Sheet
  are ordinary part numbers.
- A vertical tab, U+0085, U+2028 or U+2029 with text on both sides is refused, since it might end a
  row or only wrap a description.

### Tables
- The heading is the first row that names a part, a quantity, and a level or an outline, and it
  shows which separator the table has. Two columns for one purpose are refused.
- A column's name is a whole cell. It may be wrapped or have wider spaces, and letter case and a
  last full stop don't matter. A copy of the heading may differ in those ways.
- A name that the caller gives replaces the column's usual ones, and has to be in the heading. It
  has only the purpose that the caller gave it, so `Item` can be the part. A level column is used
  ahead of an outline, even one that the caller named.
- Of the titles above the heading, only a `Quantities:` line counts, and only if it's a row's one
  filled cell. Stating both conventions is a bad line, and stating the same one twice is allowed.
- A title is well quoted if it is so with the heading's separator. One that's badly quoted is
  skipped a line at a time, and a heading that's badly quoted is refused.
- A title that has cells in quotes is never taken for a heading with another separator, so long as
  the table has a heading below it.
- Below the heading, empty rows, copies of the heading and rows with only a page line are skipped.
  Any other row has to be well quoted, and have as many cells as the heading.
- A cell that begins with a double quote runs to its closing quote, and may hold separators, line
  ends and doubled quotes. Spaces round a cell's text are dropped, inside its quotes too. A problem
  names a row by its first line in the file.
- A vertical tab, U+0085, U+2028 or U+2029 never ends a row. Inside a part number it counts as a
  line end, and elsewhere as a space.
- A level is a number such as `2`, `02` or `..2`, whose dots, if it has any, have to match it.
- An outline number is numbers from 1 up, joined by dots. `3` is at the top level, and `2.1` goes
  inside `2`, which has to be the nearest row above with fewer numbers. Outline numbers may repeat,
  skip or be out of order. They and levels have no signs, and may have any leading zeros.
- A table that's read by its outline, and has no dot in any outline number, is refused if an ignored
  column's name has the word `Level` or `Lvl`, unless the caller named the outline column. Any
  punctuation may touch that word, as in `BOM_Level`, but not a letter or a digit. A bad row is
  reported ahead of that refusal.
- A part number is its whole cell. It can't be empty, begin with a dot, hold a line end or say "see
  above". A tab or a no-break space in it is read as a space, as it is in a plain report. One that
  has only zero-width characters counts as empty.
- A quantity cell has one quantity, and nothing else. With decimal commas, `0,5` is a half, and a
  quantity with a full stop is refused.
- A row with both a bad level and a bad part or quantity is refused as a bad line.
- A unit cell is a listed unit if it has just that spelling, with any brackets or punctuation that a
  description allows, so `pcs.` is pieces. Any other text, such as `BOX` or `m roll`, is a unit of
  its own, in any letter case. If the cell is empty, the description gives the unit.
- A row's description is its unit cell and then its description cell. A plain report only knows the
  listed units, so once a list is rewritten, `BOX` is just the first word of a description.
- "see above" counts in a description cell, and not in a unit cell. A description that has those
  words because of its unit cell is written back only as far as them, so that it isn't taken for a
  reference.
- A unit cell that's only punctuation doesn't hide a listed unit after it in a written line. If a
  part's lines would so read back in two units, as `() m` and `() cm` would, the descriptions in
  all but one of those units are written in double quotes.
