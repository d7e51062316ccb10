# Indented parts lists
Suppliers send a manufacturer lists of parts, in which dots or level numbers show what goes inside
what. This C++17 library, which is written in Stet, reads such a list from a plain report or a
spreadsheet's export. It totals each basic part exactly, and writes the list back, either in full or
with each assembly's contents given once. It keeps no stock and touches no files.

A list's quantities follow one of two *conventions*. They're either *per parent*, as in 36 spokes
for each wheel, or *totals* for the finished product, as in 72 spokes for both wheels. The library
works out which from the assemblies that are listed more than once. If both fit and it makes a
difference, it asks you to choose.

## Try it
These commands build the library and cpp/planner.cpp, which is a small caller, and total a sample:
```sh
stet release --lib c parts.stet -o out
(cd out && cc -O2 -c parts_rt.c parts_try.c && ar rs libparts.a parts_rt.o parts_try.o)
c++ -std=c++17 -O2 -Iout -Icpp cpp/planner.cpp out/libparts.a -pthread -o out/planner
out/planner totals samples/bicycle.txt
```
The last one prints:
```text
FRAME	1
RIM	3
SPOKE	114
TAPE	5.7
```
Use `expand` or `abbreviate` in place of `totals` to rewrite the list, and add `--table` for an
export such as samples/wheels.csv. Nothing in samples/trailer.txt shows its convention, so it needs
`--per-parent` or `--total`. Run `out/planner` alone to see all of the options.

## Call it from C++
Include cpp/parts.hpp, which documents each call, and compile your file in place of cpp/planner.cpp.
```cpp
#include <iostream>
#include "parts.hpp"

int main() {
  const char *report = "BIKE 1\n.WHEEL 2\n..SPOKE 72\n.SPARES 1\n..WHEEL 1\n...SPOKE 36\n";
  try {
    parts::PartsList list(report);
    for (const parts::Item &item : list.totals()) {
      std::cout << item.amount.text << ' ' << item.number << '\n';
    }
    std::cout << list.write({parts::Form::abbreviated, parts::Convention::per_parent});
  } catch (const parts::Problem &problem) {
    // If problem.kind is must_choose, ask the planner, and pass the answer after the report.
    std::cerr << problem.what() << '\n';
    return 1;
  }
}
```
Two wheels have 72 spokes and one has 36, so these quantities have to be totals. The program prints:
```text
108 SPOKE
Quantities: per parent
BIKE  1
.WHEEL  2
..SPOKE  36
.SPARES  1
..WHEEL  1  see above
```
`PartsList::from_table` reads an export, and `parts()` gives each assembly once, with what goes into
one of it. A `Problem` names the lines involved. A list never changes, so threads can share one.

## What it reads
Reports and tables are UTF-8 text. Above its parts, either may say `Quantities: per parent` or
`Quantities: total`, as every report that the library writes does. NOTES.md has the finer rules.

**In a plain report,** each line has these, in this order, with spaces or tabs between them. Blank
lines, headings, comments that begin with `# ` and lines such as `Page 2 of 3` are skipped.

| | |
|-|-|
| Level | Dots, as in `..SPOKE`, or a number, as in `2 SPOKE`. |
| Part number | One word, or any text in double quotes, such as `"DIN 933"`. |
| Quantity | One word, such as `12`, `0.25` or `1/3`. |
| Description, optional | Any text. A unit, such as `m` or `kg`, goes at its start. |
| `see above`, optional | It stands for the contents of an assembly that's listed elsewhere. |

**In a table,** tabs, commas or semicolons separate the cells, and a heading names the columns, in
any order. Other columns are ignored. `TableOptions` takes a supplier's own names for columns, and
says whether the table has decimal commas.

| Column | Its usual names |
|-|-|
| Level | `Level`, `Lvl` |
| Outline numbers such as `2.1`, if there's no level | `Item`, `Item No.` |
| Part | `Part`, `Part No.`, `Part Number`, `Component` |
| Quantity | `Qty`, `Quantity` |
| Description, optional | `Description` |
| Unit, optional | `Unit`, `Units`, `Unit of Measure`, `UOM`, `U/M`, `UM` |

Units are never converted, so a part that's given in two different ones is refused.

## Limits that can give a wrong order with no warning
Check a new supplier's layout against these. Each line of a report is shown in its own backquotes.

**In a plain report:**
- A blank quantity takes the next column's number, so a price of `4.50` can be ordered as 4.5.
- With a tab or two spaces on each side, the first number is always the quantity, so `DIN  933  4`
  is 933 of DIN. A word that couldn't be a quantity begins the description, so `WIRE 1 500m` is 1.
- A level such as `002` is taken for a part number if dots come before it, so `..002  4712  4` is
  4712 of a part called 002.
- Only a heading tells row numbers from levels. Without one, `1 FRAME 1`, `2 SEAT 1`, `3 BOLT 4`
  needs only the bolts.
- The only headers and footers that are recognized are `Page N`, `Page N/M` and `Sheet N of M`. In a
  dotted report, `Rev 3` is a top-level part, and the lines below go inside it. In a numbered one,
  `1 of 2` is a part at level 1.
- A unit column that isn't straight after the quantity is refused if it has a usual name, and is
  otherwise missed, so that 2 m and 50 cm total 52. In a heading, `(Unit)`, `Unit:` and the two
  columns `Unit` and `Price` aren't taken for units.

**In a table:**
- Rows above the first recognized heading are taken for titles, and are lost. That happens if the
  first page's heading has `Qty/Assy` and the second's has `Qty`.
- A stray opening quote that a later inch or ditto mark closes can't be told from a wrapped cell, so
  the rows between them are lost. If the heading is among them, the table is read from its next
  copy, or is refused if there's none.
- Row numbers under `Item` pass for a flat outline if the levels are under a name such as `Depth`.
  Name the level column.
- Units under a name that isn't a usual one are missed. Name the unit column.

**In either:**
- An assembly that's defined on its own at the top level is ordered too. `BIKE 1`,
  `.WHEEL 2 see above`, `WHEEL 1`, `.SPOKE 36` needs three wheels' spokes.
- In a description, only a word at the start is a unit, and only if NOTES.md lists it. So `2 tonnes`
  and `2 Steel, kg` are added to any other quantity of their part.
- A part's rows in one assembly are added up and written as one line, with one description. So
  `TUBE 2 x 500 mm` and `TUBE 3 x 800 mm` become `TUBE  5  x 500 mm`.

## Time and memory
A million lines take about 4 s and 1 GB to read, or 1.6 GB if each is a different assembly, and
writing takes up to twice as long again. `write` refuses to go over its `max_bytes`, which is 64 MiB
unless you change it. That isn't a limit on memory, since reading 25 MB of short lines back can take
2 GB. For reports that you don't trust, give the constructor a `max_memory` too.

Nothing limits a call's time. A total of 30,000 fractions with different denominators takes half a
minute. Totals that are given in decimals can reach that slow case too, since each is divided by its
assembly's quantity. One such report, with 15,000 different assemblies, took nearly two minutes.

## What's proved
The proofs start from a report's *rows*, each with its level, part number, quantity, unit,
description and any "see above". **Reading the text as rows is only tested,** so a misread line can
still give a wrong total. The rules below hold for every call that ends in an answer or a `Problem`.
A *listing* is one place where a report shows what's in an assembly.

- **Arithmetic is exact,** and so is turning a quantity per parent into a total and back. An
  amount's `fraction` is exact, and is only missing if it doesn't fit.
- **The assemblies are the report's.** You get each part once, and no assembly contains itself. The
  parts and quantities match the top level and every listing, under the convention that
  `convention()` gives, or under both if it gives none. That's never the opposite of what you chose
  or the report states (core/fidelity.stet).
- **The totals are right.** They have each basic part once, in order of part number. Each is the
  sum, over every use of the part, of the quantities multiplied down from the top
  (core/structure.stet).
- **The library never guesses.** If the rows have no other problem, you're asked to choose exactly
  when neither you nor the report has chosen, both conventions fit, and they give different
  assemblies. Otherwise the chosen one is used if it fits, or with no choice, one that fits
  (core/choice.stet).
- **A conflict names just its lines.** If listings rule out the chosen convention, you're told the
  lines of two that disagree, and their lines for a part that they disagree about. If they rule out
  both, you're told that for each (core/conflict.stet).
- **A part with two recognized units is always refused.** If you're told of that, an undefined part,
  0 of an assembly or contents under "see above", the rows do have such a problem
  (core/catalog.stet).
- **A written report is complete.** It has the top-level parts, and an assembly's components at
  every use if it's expanded. If it's abbreviated, it has them at the first use, and later ones say
  "see above". Every line has the right level and the exact quantity, and the report is within
  `max_bytes` (core/writer.stet).
- **A basic part's line has its own words.** If it has a description, that comes from a row that
  puts the part in the same assembly, or at the top level if the line is there
  (core/description.stet).
- **Leaving out zeros changes nothing else.** If you ask for it, just the lines of 0 are left out,
  except that an assembly or a top level that has only zeros keeps them. The other lines keep their
  order, levels, quantities and descriptions, and as much of every part is needed
  (core/structure.stet).

Two rules are checked on every call, which throws if the check fails. A written report is read back,
and has to have the same totals, apart from any of 0 if zeros are left out. And each link of a cycle
is looked up in the report. Given that, it's proved that the problem names the two lines of each
link, and no line that isn't on the cycle.

## What's only tested
tests/model.tests compares the library with a plain reader and writer of the tests' own, on
generated reports and on every small one. That and the other tests are all that cover these:
- Plain reports and tables are read as the right rows, wherever their pages break, and a layout that
  would be misread is refused, apart from the limits above. Finding a row's parent from the levels
  is proved, but storing it in the row is only tested.
- A table gives the same answer as a plain report of the same rows, and whatever is read can be
  rewritten.
- A written line and an amount's `text` are spelled correctly, and the right row's description is
  chosen for each line and each part.
- Quantities are in lowest terms, so that `0.5` and `1/2` don't raise a needless question or a false
  conflict.
- Parts and components are in the right order, each part has the right `line`, the other problems
  name the right lines, and every message is right.
- 0 of an assembly is refused on any line, and `write` only refuses a report that's too long.
- Damaged, long, deep and repetitive reports end in an answer or a problem, and calls keep to
  `max_memory`.
- The C++ interface, the small caller and the C++ example above work as they're described.

To check all of this, run `stet prove --thorough` and then `stet test --thorough --scripts`.
