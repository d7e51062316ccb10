# Notes

## Open questions
- **Can one report mix the two conventions?** SPEC.md says "some quantities are per parent, others
  are totals". That's read as "some reports". A report that fits neither convention throughout is
  refused.
- **Is an assembly that's repeated with no contents and no "see above" the same assembly?** It may
  have been bought whole there, or lost its lines, so it's refused as a conflicting definition.
- **Does a fraction rule out totals?** No. One litre of paint over three frames is 1/3 each, so only
  repeated assemblies count as evidence. The caller therefore has to choose more often.
- **What are totals for, if the top line's quantity isn't 1?** For that many products. Under
  `BIKE 10`, a total of 20 wheels is 2 for each bike.
- **What do suppliers' files look like?** SPEC.md gives no sample, so README.md defines a format.

## Rules that must always hold
1. However a list is rewritten, I need exactly as much of every basic part as before. Nothing is
   rounded, and nothing overflows.
2. If the quantities could be per parent or totals, and it makes a difference, I'm asked. The
   library never guesses.
3. A convention that a repeated assembly contradicts is never used, even if I choose it.
4. An assembly that contains itself is refused, and I'm told the lines.
5. An assembly with two conflicting definitions is refused, and I'm told the lines.
6. An abbreviated report lists each assembly's contents once, and an expanded one lists them at
   every use.
7. No report, however damaged, deep or repetitive, brings the planning system down.
