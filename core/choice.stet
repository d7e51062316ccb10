// Decides which convention a report uses.

import ./catalog { Catalog }
import ./conflict { find_conflicts, fits, fits_neither, lines_rule_out, lines_rule_out_both }
import ./convention { Convention }
import ./problem { Problem }
import ./row { Declaration }
import ./structure { Structure }

// `convention` is none if nobody chose one and both give this structure.
pub data Reading { structure: Structure, convention: Convention? }

pub spec fn Reading.is_by(self, convention: Convention) -> Bool {
  @convention is none or @convention == convention
}

// A report that states its convention has chosen for the caller.
pub fn combine_choices(declaration: Declaration?, chosen: Convention?) -> Convention?
    fails Problem {
  claim fails
    == (declaration is some(stated) and chosen is some(other) and other != stated.convention)
  claim if succeeds { result == (chosen else declaration?.convention) }

  stated = declaration else return chosen
  if chosen is some(other) and other != stated.convention {
    explanation = "the report says that it has {stated.convention.label()} quantities"
    fail Problem(:wrong_convention, [stated.line], explanation)
  }

  stated.convention
}

pub fn interpret(catalog: Catalog, chosen: Convention?) -> Reading fails Problem {
  spec may_be_per_parent = fits(catalog, :per_parent) and chosen is not some(:total)
  spec may_be_total = fits(catalog, :total) and chosen is not some(:per_parent)
  spec answers_differ = Structure(catalog, :per_parent) != Structure(catalog, :total)
  spec is_open = may_be_per_parent and may_be_total and answers_differ

  claim succeeds == ((may_be_per_parent or may_be_total) and not is_open)
  claim (fails Problem { kind: :must_choose, .. }) == is_open

  // The caller never gets one answer when another would have been just as right.
  claim if succeeds and may_be_per_parent { result.structure == Structure(catalog, :per_parent) }
  claim if succeeds and may_be_total { result.structure == Structure(catalog, :total) }
  claim if succeeds and result.convention is some(used) {
    if used is :total { may_be_total } else { may_be_per_parent }
  }

  claim if succeeds and chosen is not none { result.convention == chosen }
  claim if succeeds {
    every convention: Convention {
      if result.is_by(convention) {
        fits(catalog, convention) and result.structure.is_built_from(catalog, convention)
      }
    }
  }

  // Any other refusal names the lines that disagree, and no others.
  claim if fails problem and not is_open {
    if fits(catalog, :per_parent) or fits(catalog, :total) {
      problem.kind is :wrong_convention
        and chosen is some(wrong)
        and lines_rule_out(problem.lines, catalog, wrong)
    } else {
      problem.kind is :conflict and lines_rule_out_both(problem.lines, catalog)
    }
  }

  against_per_parent = find_conflicts(catalog, :per_parent)
  against_total = find_conflicts(catalog, :total)
  if not against_per_parent.is_empty() and not against_total.is_empty() {
    fail fits_neither(catalog, against_per_parent, against_total)
  }

  if chosen is some(convention) {
    against = if convention is :total { against_total } else { against_per_parent }
    if against.first() is some(conflict) {
      explanation = "these aren't {convention.label()} quantities: {conflict.explain(catalog)}"
      fail Problem(:wrong_convention, conflict.lines(catalog), explanation)
    }

    return read_as(catalog, convention)
  }

  if not against_total.is_empty() { return read_as(catalog, :per_parent) }
  if not against_per_parent.is_empty() { return read_as(catalog, :total) }

  per_parent = Structure(catalog, :per_parent)
  total = Structure(catalog, :total)
  if per_parent != total { fail must_choose(catalog, per_parent, total) }
  Reading { structure: per_parent, convention: none }
}

fn read_as(catalog: Catalog, convention: Convention) -> Reading {
  Reading { structure: Structure(catalog, convention), convention }
}

// Shows a place where the choice makes a difference.
fn must_choose(catalog: Catalog, per_parent: Structure, total: Structure) -> Problem {
  claim result.kind is :must_choose

  for id, assembly in per_parent.parts {
    for at, component in assembly.components {
      as_total = total.parts[id].components[at].quantity
      if as_total == component.quantity { continue }

      number = per_parent.parts[component.part].number
      return Problem(
        :must_choose,
        catalog.definition(id).lines_about(component.part),
        "choose a convention: one {assembly.number} has {component.quantity} {number} "
          + "if the quantities are per parent, or {as_total} if they're totals",
      )
    }
  }

  panic("the two structures can only differ in a component's quantity")
}
