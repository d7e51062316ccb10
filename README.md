# Indented parts lists
A library for C++17 that reads suppliers' indented parts reports into shared assemblies. It works out
whether their quantities are per parent or totals for the finished product, totals each basic part
exactly, and writes the list back, expanded or abbreviated. It keeps no stock and touches no files.

## Build it and try it
```sh
stet release --lib c parts.stet -o out
(cd out && cc -O2 -c parts_rt.c parts_try.c && ar rs libparts.a parts_rt.o parts_try.o)
c++ -std=c++17 -O2 -Iout -Icpp cpp/planner.cpp out/libparts.a -pthread -o out/planner

out/planner totals samples/bicycle.txt
out/planner abbreviate samples/bicycle.txt
out/planner expand samples/trailer.txt --total --numbers
```
cpp/planner.cpp is a small caller. In samples/bicycle.txt, two wheels have 72 spokes and a spare one
has 36, so its quantities have to be totals. The second command prints:
```text
Quantities: per parent
BIKE  1  Touring bicycle
.FRAME  1  Steel frame
.WHEEL  2  Road wheel
..RIM  1
..SPOKE  36
..TAPE  1.9  m Rim tape
.SPARES  1  Spares kit
..WHEEL  1  see above
..SPOKE  6
```
Nothing in samples/trailer.txt shows its convention, so without `--total` or `--per-parent` you're
asked to choose.

## Call it
Include cpp/parts.hpp, which documents each call, and link as above.
```cpp
#include <iostream>
#include "parts.hpp"

parts::PartsList read_list(std::string_view report) {
  try {
    return parts::PartsList(report);
  } catch (const parts::Problem &problem) {
    if (problem.kind != parts::ProblemKind::must_choose) throw;  // problem.lines says where.

    std::cout << problem.what() << "\nAre they per parent or totals? [p/t] ";
    char answer = 0;
    std::cin >> answer;
    if (answer == 'p') return parts::PartsList(report, parts::Convention::per_parent);
    if (answer == 't') return parts::PartsList(report, parts::Convention::total);
    throw;
  }
}

int main() {
  parts::PartsList list = read_list("BIKE 1\n.WHEEL 2\n..SPOKE 36\n");
  for (const parts::Item &item : list.totals()) {
    std::cout << item.amount.text << ' ' << item.number << '\n';  // 72 SPOKE, or 36
  }
  std::cout << list.write({parts::Form::expanded, parts::Convention::total});
}
```
`parts()` gives each assembly once, with what goes into one of it. A list never changes, so threads
can share one.

A million lines take about 4 s and under 1 GB to read, and writing takes up to twice as long again.
`write` refuses to go over its `max_bytes`, which is 64 MiB unless you change it. For reports that
you don't trust, give the constructor a `max_memory` too. Nothing limits a call's time.

## The format
A report is UTF-8 text. Each line has these, in this order, with spaces or tabs between them:

| | |
|-|-|
| Level | Dots (`..SPOKE`, `. . SPOKE`) or a number (`2 SPOKE`, `..2 SPOKE`). A report keeps to dots or to numbers, and its first part is at the top level. |
| Part number | One word that begins with a letter or a digit. Put any other in double quotes, and double a quote inside them. Where levels are dots, quote one that's just one or two digits too. |
| Quantity | One word: `12`, `0.25` or `1/3`. There are no signs or thousands separators, and one and a half is `1.5` or `3/2`, since `1 1/2` is 1 and a description. |
| Description | Optional. A unit, such as `m` or `kg`, goes at its start. |
| `see above` | Optional, in place of an assembly's contents. It may be in brackets, or on the next line. |

Blank lines, rules of `-` or `=`, headings such as `Level Part Qty Description`, and comments that
begin with `#` and a space are skipped. Before its parts, a report may say `Quantities: per parent`
or `Quantities: total`, as every report that the library writes does. NOTES.md has the finer rules.

A *page line* has no level dots or number, and begins, after any spaces, with the words `Page N`,
`Page N/M` or `Sheet N of M`. N and M are runs of digits, letter case doesn't matter, and further
words may follow. Page lines are skipped anywhere, in dotted and in numbered reports, and still
count in line numbers. With a level mark, or in double quotes, Page and Sheet are ordinary part
numbers, as in `.Page 40` or `"Page" 2`, and `write` adds the quotes where they're needed.

No other header or footer is recognized. **In a dotted report, any other unindented word followed
by a number, such as `Rev 3`, is a top-level part,** and the dotted lines below it go inside it.

## What's proved
These hold for every call that returns.
- Adding, multiplying and dividing quantities is exact, and so is turning a quantity per parent into
  a total and back.
- Given the lines' levels, each goes inside the nearest line above it that has a lower level.
- A list in which an assembly contains itself is never accepted.
- A convention is only used if every listing of an assembly agrees under it, and it's never the
  opposite of what the caller chose or the report states.
- The caller is asked to choose exactly when there's no such choice, both conventions fit, and they
  give different assemblies. Otherwise, if an allowed convention fits, its answer is returned.

The last three are about the assemblies that were gathered from the lines. Reading the lines,
gathering them, building each convention's answer and passing it on to C++ are only tested.

## What's checked at run time
Every report that's written is read back before it's returned. If any basic part's total differs,
`write` throws, and returns nothing.

## What's only tested
- The totals themselves, the choice of convention and the text of all eight ways of writing a list,
  against a plain model of generated products (tests/model.tests).
- That page lines and form feeds between the rows change neither the answer nor the rows that a
  problem names, and that a part called Page or Sheet survives rewriting.
- Which lines a problem names, that only real cycles are refused, and that `0.5` and `1/2` count as
  the same quantity.
- That damaged, long, deep and repetitive reports end in an answer or a problem.
- The C++ interface and the caller, which test/hosts.sh builds and runs.
