// Why the written lines and the pending ones always make up the whole report.

part of writer

// The components that are still to be written under the line at `at`, in the order they will be.
spec fn pending_under(pending: [Pending], at: Int) -> [Component] {
  claim if every entry in pending { entry.under != at } { result.size == 0 }

  next = pending.last() else return []
  later = pending_under(pending[..pending.size - 1], at)
  if next.under == at { [next.component] + later } else { later }
}

spec fn complete_the_report(pending: [Pending], lines: [Line], structure: Structure) -> Bool {
  opaque
  every at in -1..lines.size {
    written_under(lines, at) + pending_under(pending, at) == due_under(lines, at, structure)
  }
}

spec fn are_in_place(pending: [Pending], lines: [Line], convention: Convention) -> Bool {
  opaque
  every at, entry in pending {
    goes_under(lines, entry.under, entry.level)
      and convention.count(entry.parent) == count_under(lines, entry.under, convention)
      and every below in 0..at { pending[below].level <= entry.level }
  }
}

spec fn are_pushed(
  before: [Pending],
  after: [Pending],
  components: [Component],
  level: Int,
  parent: Quantity,
  under: Int,
) -> Bool {
  after.size == before.size + components.size
    and identical(after[..before.size], before)
    and every at in before.size..after.size {
      after[at].component == components[after.size - 1 - at]
        and after[at].level == level
        and after[at].parent == parent
        and after[at].under == under
    }
}

proof fn after_pushing(
  before: [Pending],
  after: [Pending],
  components: [Component],
  level: Int,
  parent: Quantity,
  under: Int,
  at: Int,
) {
  require are_pushed(before, after, components, level, parent, under)
  decreases components.size
  claim pending_under(after, at)
    == if at == under { components + pending_under(before, at) } else { pending_under(before, at) }

  if components.size > 0 {
    after_pushing(before, after[..after.size - 1], components[1..], level, parent, under, at)
  }
}

// `line` is written for the last of `before`, and its components take that one's place.
proof fn after_line(
  lines: [Line],
  line: Line,
  before: [Pending],
  after: [Pending],
  structure: Structure,
  options: WriteOptions,
) {
  require before.last() is some(next)
    and next.component == line.component
    and next.level == line.level
    and next.under == line.under
  require are_pushed(
    before[..before.size - 1],
    after,
    due_under([line], 0, structure),
    line.level + 1,
    line.quantity,
    lines.size,
  )
  require are_right(lines, structure, options), may_follow(lines, line, structure, options)
  require are_in_place(before, lines, options.convention),
    complete_the_report(before, lines, structure)
  claim are_right(lines + [line], structure, options)
  claim are_in_place(after, lines + [line], options.convention)
  claim complete_the_report(after, lines + [line], structure)

  (more, rest) = (lines + [line], before[..before.size - 1])
  prove every at, earlier in more { earlier.under < at }
  prove written_under(more, lines.size).size == 0 and pending_under(rest, lines.size).size == 0
  prove every at in -1..more.size {
    written_under(more, at) + pending_under(after, at) == due_under(more, at, structure)
  } by {
    after_pushing(
      rest,
      after,
      due_under([line], 0, structure),
      line.level + 1,
      line.quantity,
      lines.size,
      at,
    )
    prove pending_under(before, at) == written_under([line], at) + pending_under(rest, at)
  }
}
