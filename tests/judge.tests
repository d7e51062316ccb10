// A slow, plain reader, written from README.md and NOTES.md. It says what should come of any lines,
// sound or not, and calls nothing of the library's.

import ../parts { Convention, ProblemKind }
import ./number { Number, whole }
import ./product { Line, Product, Use }

// `lines` are counted from 1, and in order.
pub data Fault { kind: ProblemKind, lines: List<Int> }

pub type Verdict =
  | accepted(Product, Convention?)
  // Only one problem is reported at a time, and it has to be one of these.
  | refused(List<Fault>)
  // The problem has to join a fault from each list, so as to rule out both conventions.
  | fits_neither(List<Fault>, List<Fault>)

pub fn judge(lines: [Line], chosen: Convention?) -> Verdict {
  report = Report(lines)
  faults = report.faults()
  if not faults.is_empty() { return :refused(faults) }

  against_per_parent = report.disagreements(:per_parent)
  against_total = report.disagreements(:total)
  match (against_per_parent.is_empty(), against_total.is_empty(), chosen) {
    (false, false, _) => :fits_neither(against_per_parent, against_total)
    (false, _, some(:per_parent)) => :refused(against_per_parent)
    (_, false, some(:total)) => :refused(against_total)
    (_, false, _) | (_, _, some(:per_parent)) => :accepted(report.product(:per_parent), :per_parent)
    (false, _, _) | (_, _, some(:total)) => :accepted(report.product(:total), :total)
    (true, true, none) => {
      questions = report.questions()
      if questions.is_empty() {
        :accepted(report.product(:total), none)
      } else {
        :refused(questions)
      }
    }
  }
}

pub fn Verdict.allows(self, found: Fault) -> Bool {
  match self {
    :accepted(_, _) => false
    :refused(faults) => faults.has(found)
    :fits_neither(these, those) => these.any(one => {
      those.any(
        other => found == Fault { kind: :conflict, lines: in_order(one.lines + other.lines) }
      )
    })
  }
}

fn fault(kind: ProblemKind, positions: [Int]) -> Fault {
  Fault { kind, lines: in_order(positions.map(at => at + 1)) }
}

fn in_order(lines: [Int]) -> List<Int> { Set.of(lines).keys().sorted() }

data Report { lines: List<Line>, positions: List<Int>, parents: List<Int?> }

fn Report.new(lines: [Line]) -> Report {
  positions = List.filled_by(lines.size, at => Int(at))
  var parents = List<Int?>()
  for at, line in lines {
    parents.push(lines[..at].find_last_where(above => above.level < line.level))
  }

  Report { lines, positions, parents }
}

fn Report.listings(self) -> List<Int> { @positions.filter(at => not @lines[at].says_see_above) }

fn Report.definition(self, part: Int) -> Int? {
  @lines.find_where(line => line.part == part and not line.says_see_above)
}

fn Report.inside(self, parent: Int?) -> List<Int> {
  @positions.filter(at => @parents[at] == parent)
}

// The lines that are directly inside `parent`, by part.
fn Report.groups(self, parent: Int?) -> Map<Int, List<Int>> {
  @inside(parent).group_by(at => @lines[at].part)
}

fn Report.sum(self, positions: [Int]) -> Number {
  var sum = whole(0)
  for at in positions { sum = sum.plus(@lines[at].quantity) }
  sum
}

// All that's wrong whatever the quantities mean.
fn Report.faults(self) -> List<Fault> {
  var faults = List<Fault>()
  for at, line in @lines {
    if line.has_sign { faults.push(fault(:bad_line, [at])) }
    if line.level < @lines[0].level { faults.push(fault(:bad_level, [0, at])) }
    if at > 0 and line.level > @lines[at - 1].level + 1 {
      faults.push(fault(:bad_level, [at - 1, at]))
    }

    if @parents[at] is some(parent) and @lines[parent].says_see_above {
      faults.push(fault(:conflict, [parent, at]))
    }

    if @definition(line.part) is some(definition) {
      if line.quantity == whole(0) and @parents.has(definition) {
        faults.push(fault(:zero_assembly, [at]))
      }
    } else {
      faults.push(fault(:undefined, @positions.filter(other => @lines[other].part == line.part)))
    }
  }

  for part in Set.of(@lines.map(line => line.part)) { faults += @cycles([part], []) }
  faults
}

// Each way back to the first of `path`, whose other parts have higher numbers. `shown` are the
// lines that put each part of `path` inside the one before.
fn Report.cycles(self, path: [Int], shown: [Int]) -> List<Fault> {
  var faults = List<Fault>(), tried = List<Int>()
  for listing in @listings().filter(at => @lines[at].part == path.last()) {
    for at in @inside(listing) {
      // Where one part is put inside another several times, the first place is the one to name.
      part = @lines[at].part
      if tried.has(part) { continue }
      tried.push(part)

      if part == path[0] { faults.push(fault(:contains_itself, shown + [listing, at])) }
      if part > path[0] and not path.has(part) {
        faults += @cycles(path + [part], shown + [listing, at])
      }
    }
  }

  faults
}

// Each part about which a listing disagrees with its assembly's definition.
fn Report.disagreements(self, convention: Convention) -> List<Fault> {
  var faults = List<Fault>()
  for repeat in @listings() {
    first = @definition(@lines[repeat].part) else panic("it has a listing")
    (these, those) = (@groups(first), @groups(repeat))
    for part in Set.of(these.keys() + those.keys()) {
      is_same = these.has(part)
        and those.has(part)
        and @sum(these[part]).times(@count(repeat, convention))
          == @sum(those[part]).times(@count(first, convention))
      if not is_same {
        uses = (@inside(first) + @inside(repeat)).filter(at => @lines[at].part == part)
        faults.push(fault(:wrong_convention, uses + [first, repeat]))
      }
    }
  }

  faults
}

// How many of an assembly the lines inside this listing are for.
fn Report.count(self, listing: Int, convention: Convention) -> Number {
  if convention is :total { @lines[listing].quantity } else { whole(1) }
}

// Each place in a definition where the choice of convention makes a difference.
fn Report.questions(self) -> List<Fault> {
  var faults = List<Fault>()
  for listing in @listings().filter(at => @definition(@lines[at].part) == at) {
    for _, group in @groups(listing) {
      if @sum(group).over(@lines[listing].quantity) != @sum(group) {
        faults.push(fault(:must_choose, group + [listing]))
      }
    }
  }

  faults
}

// Its parts are in the order that the report first names them.
fn Report.product(self, convention: Convention) -> Product {
  contents = Map.of(@lines, line => {
    definition = @definition(line.part) else panic("that would have been a fault")
    (line.part, @uses(definition, @count(definition, convention)))
  })

  Product { top_level: @uses(none, whole(1)), contents }
}

fn Report.uses(self, parent: Int?, count: Number) -> List<Use> {
  @groups(parent).map((part, group) => Use { part, quantity: @sum(group).over(count) })
}
