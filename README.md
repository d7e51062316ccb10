# Indented parts lists
A library for C++17 that reads suppliers' indented parts reports and spreadsheet exports into shared
assemblies. It works out whether their quantities are per parent or totals for the finished product,
totals each basic part exactly, and writes the list back, expanded or abbreviated. It keeps no stock
and touches no files.

## Build it and try it
```sh
stet release --lib c parts.stet -o out
(cd out && cc -O2 -c parts_rt.c parts_try.c && ar rs libparts.a parts_rt.o parts_try.o)
c++ -std=c++17 -O2 -Iout -Icpp cpp/planner.cpp out/libparts.a -pthread -o out/planner

out/planner totals samples/bicycle.txt
out/planner abbreviate samples/bicycle.txt
out/planner expand samples/trailer.txt --total --numbers
out/planner abbreviate samples/wheels.csv --table
```
cpp/planner.cpp is a small caller. In samples/bicycle.txt, two wheels have 72 spokes and a spare one
has 36, so its quantities have to be totals. The second command prints:
```text
Quantities: per parent
BIKE  1  Touring bicycle
.FRAME  1  Steel frame
.WHEEL  2  Road wheel
..RIM  1
..SPOKE  36
..TAPE  1.9  m Rim tape
.SPARES  1  Spares kit
..WHEEL  1  see above
..SPOKE  6
```
Nothing in samples/trailer.txt shows its convention, so without `--total` or `--per-parent` you're
asked to choose.

A line's description comes from the rows that put its part in that assembly, in any of its listings,
or at the top level. **Rows that become one line keep only one description,** so `TUBE 2 x 500 mm`
and `TUBE 3 x 800 mm` in the same assembly become `TUBE  5  x 500 mm`. Rows of 0 are passed over,
unless all are 0, and the first with a unit is taken, or else the first with a description. If
there's none, a basic part's line has none, and an assembly's has the one that `parts()` gives it.

`--omit-zeros`, which is `WriteOptions::omits_zeros` in C++, leaves out the lines whose quantity is 0
once a part's lines in one assembly have been added up. The list's assemblies and totals still show
them. **An assembly that has only zeros keeps them,** since it would otherwise read back as a basic
part to be ordered. So does a top level that has only zeros, since an empty report can't be read.

## Call it
Include cpp/parts.hpp, which documents each call, and link as above.
```cpp
#include <iostream>
#include "parts.hpp"

parts::PartsList read_list(std::string_view report) {
  try {
    return parts::PartsList(report);
  } catch (const parts::Problem &problem) {
    if (problem.kind != parts::ProblemKind::must_choose) throw;  // problem.lines says where.

    std::cout << problem.what() << "\nAre they per parent or totals? [p/t] ";
    char answer = 0;
    std::cin >> answer;
    if (answer == 'p') return parts::PartsList(report, parts::Convention::per_parent);
    if (answer == 't') return parts::PartsList(report, parts::Convention::total);
    throw;
  }
}

int main() {
  parts::PartsList list = read_list("BIKE 1\n.WHEEL 2\n..SPOKE 36\n");
  for (const parts::Item &item : list.totals()) {
    std::cout << item.amount.text << ' ' << item.number << '\n';  // 72 SPOKE, or 36
  }
  std::cout << list.write({parts::Form::expanded, parts::Convention::total});
}
```
`PartsList::from_table(report, options, convention)` reads a table, as described below.

`parts()` gives each assembly once, with what goes into one of it. A list never changes, so threads
can share one.

A million lines, plain or in a table, take about 4 s and 1 GB to read, or 1.6 GB if each is a
different assembly, and writing takes up to twice as long again.
`write` refuses to go over its `max_bytes`, which is 64 MiB unless you change it. That isn't a limit
on memory: `write` reads its report back, which can take 2 GB for 25 MB of short lines. For reports
that you don't trust, give the constructor a `max_memory` too. Nothing limits a call's time, and a
total of 30,000 fractions with different denominators takes half a minute.

## Plain reports
A report is UTF-8 text. Each line has these, in this order, with spaces or tabs between them:

| | |
|-|-|
| Level | Dots (`..SPOKE`, `. . SPOKE`) or a number (`2 SPOKE`, `..2 SPOKE`). A report keeps to dots or to numbers, and its first part is at the top level. |
| Part number | One word that begins with a letter or a digit. Put any other in double quotes, and double a quote inside them. Where levels are dots, quote one that's just one or two digits too. |
| Quantity | One word: `12`, `0.25` or `1/3`. There are no signs or thousands separators, and one and a half is `1.5` or `3/2`. |
| Description | Optional. A unit, from the list below, goes at its start. |
| `see above` | Optional, in place of an assembly's contents. It may be in brackets, or on the next line. |

If the word after the quantity could be a quantity too, as in `SPOKE 1 500`, `TAPE 1 1/2` or
`DIN 933 4`, the line is refused unless the quantity has a *wide gap* on both sides. A gap is wide if
it has a tab, or two or more spaces, and a no-break or thin space counts as one space. Quotes round
the part number make no difference. So write `SPOKE 1500`, `"DIN 933" 4` or `BOLT  4  12 mm`.
**With wide gaps on both sides, the first number is always the quantity,** so `DIN  933  4` is 933
of DIN. A word such as `12mm` or `500,5` couldn't be a quantity, and just begins the description.

Blank lines, rules of `-` or `=`, headings such as `Level Part Qty Description`, and comments that
begin with `#` and a space are skipped. Before its parts, a report may say `Quantities: per parent`
or `Quantities: total`, as every report that the library writes does. A heading may only have `Unit`,
`Units`, `UOM`, `U/M` or `UM` straight after the quantity, since units in any other column would be
missed. `Unit Price` and `Unit Cost` may come later. **Units in a later column with any other name
are missed,** with no warning. NOTES.md has the finer rules.

If the first part has a level number above 0, with no dots, the report is refused if a heading above
it names no level, since its numbers could be row numbers. For this alone, a comment such as
`#  Part  Qty` counts as a heading. **Row numbers can't otherwise be told from levels,** so with no
heading, `1 FRAME 1`, `2 SEAT 1`, `3 BOLT 4` needs only the bolts.

A *page line* has no level dots or number, and begins, after any spaces, with the words `Page N`,
`Page N/M` or `Sheet N of M`. N and M are runs of digits, letter case doesn't matter, and further
words may follow. Page lines are skipped anywhere, in dotted and in numbered reports, and still
count in line numbers. With a level mark, or in double quotes, Page and Sheet are ordinary part
numbers, as in `.Page 40` or `"Page" 2`, and `write` adds the quotes where they're needed.

No other header or footer is recognized. **In a dotted report, any other unindented word followed
by a number, such as `Rev 3`, is a top-level part,** and the dotted lines below it go inside it. In a
numbered report, a footer such as `1 of 2` or `1 January 2027` is read as a part at level 1.

### Units
Spellings of one unit add up. Units are never converted, so a part that's given in two different
ones is refused as a conflict.

| | Units, each with its other spellings |
|-|-|
| Count | `ea` (`each`, `pc`, `pcs`, piece) |
| Length | `mm` (millimetre), `cm` (centimetre), `m` (metre), `km` (kilometre), `in` (inch), `ft` (foot), `yd` (`yds`, yard) |
| Area | `m2` (`m²`) |
| Volume | `m3` (`m³`), `ml` (millilitre), `l` (litre), `gal` (gallon) |
| Weight | `mg` (milligram), `g` (gram), `kg` (`kgs`, kilogram), `oz` (ounce), `lb` (`lbs`, pound) |

A name may be singular or plural, and one that ends in -re may end in -er. Letter case doesn't
matter. A unit may be in brackets, or have a comma, a colon, a semicolon or a full stop after it.

**In a description, only a listed word at the start is a unit.** So `2 tonnes` and `2 Steel, kg` have
none, and are added to any other quantity of their part. A description such as `M3 x 10` or
`Foot, rubber` is taken to begin with one, and putting `pcs` first avoids that.

## Tables
A spreadsheet's export is read if you say that it's a table. It has to be UTF-8 too. This is
samples/wheels.csv:
```text
Acme Cycles,,,,,
Item,Level,Part No.,Description,Qty,UOM
,0,BIKE,Touring bicycle,1,EA
10,1,WHEEL,"Wheel, 26"" road",2,EA
10,2,SPOKE,Spoke,72,EA
20,1,KIT,Spares kit,1,EA
10,2,WHEEL,,1,
10,3,SPOKE,,36,pcs
20,2,DIN 933,M6 x 20 bolt,1,BOX
```
`out/planner abbreviate samples/wheels.csv --table` writes it as a plain report:
```text
Quantities: per parent
BIKE  1  EA Touring bicycle
.WHEEL  2  EA Wheel, 26" road
..SPOKE  36  EA Spoke
.KIT  1  EA Spares kit
..WHEEL  1  see above
.."DIN 933"  1  BOX M6 x 20 bolt
```
**Cells** are separated by tabs, commas or semicolons, and the heading shows which. Spaces round a
cell are dropped. A cell that begins with a double quote runs to its closing quote, and may hold
separators, line ends and doubled quotes. A problem names a row by its first line in the file.

**The heading** is the first line that names a part, a quantity, and a level or an outline. Names are
whole cells, in any order and letter case, and a last full stop doesn't matter. Other columns are
ignored, and two for one purpose are refused.

| Column | Its names | Its cells |
|-|-|-|
| Level | `Level`, `Lvl` | A number such as `2`, `02` or `..2`. |
| Outline, if there's no level | `Item`, `Item No.` | Numbers from 1 up, joined by dots. `3` is at the top level. `2.1` goes inside `2`, which has to be the nearest row above with fewer numbers. |
| Part | `Part`, `Part No.`, `Part Number`, `Component` | The whole cell, such as `DIN 933`. It can't be empty, begin with a dot, hold a line end or say "see above". |
| Quantity | `Qty`, `Quantity` | One quantity, and nothing else. |
| Description, optional | `Description` | Any text. "See above" counts here. |
| Unit, optional | `Unit`, `Units`, `Unit of Measure`, `UOM`, `U/M`, `UM` | A listed unit, or any other text, such as `BOX`, which is a unit of its own in any letter case. If it's empty, the description gives the unit. |

A table that's read by its outline, and has no dot in any outline number, is refused if an ignored
column's name has the word `Level` or `Lvl`, as `BOM Level` does. Name that as the level column, or
name the outline column if the list really is flat. **Row numbers can't otherwise be told from an
outline,** so with its levels under `Depth`, such a table is read as flat.

**Units under any other name are missed,** and 2 m and 50 cm then total 52, unless you name the
table's unit column as described below.

A row's description is its unit cell and then its description cell. A plain report only knows the
listed units, so once a list is rewritten, `BOX` is just the first word of a description.

Lines above the heading are skipped, but `Quantities: per parent` or `Quantities: total` counts if
it's a row's only filled cell. Below it, empty rows, copies of the heading and rows with only a page
line are skipped. Any other row has to be well quoted, and have as many cells as the heading.

A well-quoted title that states no convention changes nothing but line numbers, however it's wrapped.
A badly quoted one is skipped too, with one limit. **A stray opening quote that a later inch or ditto
mark happens to close can't be told from a wrapped cell,** in a title or in a row. All that's between
them is taken for that cell's text. If the heading is there, the table is refused for having none,
or is read from the heading's next copy, without the rows above that.

You may give a supplier's own name for any of those columns, which replaces its usual names and has
to be in the heading. You may also say that the table has decimal commas. Then `0,5` is a half, and a
quantity with a full stop is refused. samples/rahmen.csv needs both, and each of these options
implies `--table`:
```sh
out/planner expand samples/rahmen.csv --decimal-commas --outline-column Pos \
  --part-column Sachnummer --quantity-column Menge --description-column Benennung --unit-column ME
```
There's a `--level-column` too. In C++, those are the options:
```cpp
parts::TableOptions options;
options.has_decimal_commas = true;
options.names.level = "Stufe";
options.names.quantity = "Menge";
auto list = parts::PartsList::from_table("Stufe;Menge;Part\n0;1;A\n1;0,5;GLUE\n", options);
```

## What's proved
The proofs start from a report's *rows*. **Reading the text as rows is only tested:** which lines are
skipped, any `Quantities:` line, and each row's level, part number, quantity, unit, description and
"see above". So a misread line can still give a wrong total. Given the levels, it's proved that a
row's parent is the nearest row above with a lower level, though storing that in the row is only
tested.

The rules below hold for every call that ends in an answer or a `Problem`. They're about exact values.
Spelling those as text, in a written line or an amount's `text`, is only tested, and so is the C++
interface. A *listing* is one place where a report shows what's in an assembly.

- **Arithmetic.** Adding, multiplying and dividing quantities is exact, and so is turning a quantity
  per parent into a total and back. An amount's `fraction` is exact, and is only missing if it
  doesn't fit.
- **Assemblies.** You get each of the report's parts once, and no assembly contains itself. The parts
  and quantities that you get match the report's top level and every listing, under the convention
  that `convention()` gives, or under both if it gives none. That's never the opposite of what you
  chose or the report states (core/fidelity.stet).
- **Totals.** They have each basic part once, in order of part number. Each is the sum, over every
  use of the part, of the quantities multiplied down from the top (core/structure.stet).
- **The choice.** If the rows have no other problem, you're asked to choose exactly when neither you
  nor the report has chosen, both conventions fit, and they give different assemblies. Otherwise a
  chosen convention is used if it fits. If none was chosen, one that fits is used (core/choice.stet).
- **Conflicts.** If listings rule out the chosen convention, you're told the lines of two listings of
  one assembly that disagree under it, and their lines for a part that they disagree about. If they
  rule out both, you're told that for each. No other line is named (core/conflict.stet).
- **Units.** A part is always refused if two different units were recognized in its rows. A row whose
  unit wasn't recognized, because of its spelling or its column, is added to the others.
- **Other refusals.** If you're told of an undefined part, 0 of an assembly, contents under "see
  above" or a part with two units, the rows do have such a problem. Which lines are named for it is
  only tested.
- **Writing.** A written report has the top-level parts. If it's expanded, it has all of an assembly's
  components at every use. If it's abbreviated, it has them at the first use alone, and each later one
  says "see above". Every line has the right level, and the exact quantity for the convention, and the
  report is within `max_bytes` (core/writer.stet). That a report which would fit is never refused is
  only tested.
- **Descriptions.** If a basic part's written line has a description, that comes from a row that puts
  the part in the same assembly, or at the top level if the line is there (core/description.stet).
  That it has one when it should, which row it's from, and an assembly's line are only tested.
- **Leaving out zeros.** If you ask for it, just the lines whose quantity is 0 are left out, except
  that an assembly or a top level that has only zeros keeps them. The other lines keep their order,
  levels, quantities and descriptions, and as much of every part is needed as before
  (core/structure.stet).

## What's checked at run time
If one of these checks fails, the call throws, and returns nothing.
- Every report that's written is read back before it's returned, and has to have the same total of
  every basic part. If zeros are left out, a part whose total is 0 may be missing. Both sets of totals
  are the proved ones.
- A cycle is found by Stet's graph library, and each of its links is then looked up in the report.
  Given that check, it's proved that the problem names the two lines of each link, and no line that
  isn't on the cycle (core/cycle.stet).

## What's only tested
tests/model.tests compares the library with a plain reader and writer, which share no code with it
but Stet's big integers. They have to agree on the assemblies, the totals and the rewritten text, or
on the problem and its exact lines. The generated reports have fractions, zeros, huge quantities,
several top-level parts, lines in any order, parts on two lines and up to two mistakes. Every
arrangement of up to four lines is tried too, with quantities of 1 and 2. Those and other tests are
all that cover:
- Reading a line's text as a row, and spelling a line or an amount's `text`.
- That quantities are in lowest terms, so that `0.5` and `1/2` are the same. If they weren't, you
  could be asked a needless question or told of a false conflict.
- That page lines and form feeds change neither the answer nor the rows that a problem names, and
  that a part called Page or Sheet survives rewriting.
- That each listed spelling is taken for its own unit, and that punctuation hides neither a unit nor
  "see above" (tests/wording.tests).
- That a plain report's headings in another order or with a misplaced unit column, and its levels
  such as `1.2`, are refused and not misread (tests/layout.tests, core/plain.tests).
- That numbers which may be row numbers are refused (tests/numbering.tests).
- That a number after a quantity is refused unless wide gaps set the quantity apart
  (tests/gaps.tests).
- Reading a table as rows: its cells, heading, titles, levels, outline numbers and units
  (tests/table.tests), and that well-quoted titles change nothing but line numbers
  (tests/titles.tests).
- That a table gives the same answer or problem as a plain report of the same rows, whatever its
  separator, column order or ignored columns, and that whatever is read from one can be rewritten.
  tests/export.tests generates such tables.
- That leaving out zeros gives the text of the whole report with just those lines struck out
  (tests/zeros.tests).
- Which row's description each line is written with (tests/description.tests).
- The order of parts and components, each part's description and `line`, the lines of the other
  problems, and every message.
- That 0 of an assembly on a line other than its definition is always refused, and that `write` only
  refuses a report that's too long.
- That damaged, long, deep and repetitive reports end in an answer or a problem.
- That reading, `totals` and `write` keep to `max_memory`, and that a list still works afterward.
- The C++ interface and the caller, which test/hosts.sh builds and runs.
