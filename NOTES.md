# Notes

## Open questions
None.

## What must always hold
1. Under any plant's rules, amended or not, stopping early shows the first violation that a full pass
   over every rule would show, and only passes a recipe that the full pass would pass.
2. A setpoint that's converted to the working unit and back has the same 16 bits as before.
3. Under any plant's rules, amended or not, a missing field is reported first, and never taken for zero.
4. No recipe passes that breaks a rule of the amendment, or a built-in or plant's rule that applies,
   whichever units the recipe and the rule are in. An amendment never removes a rule unless it puts a
   like one in its place.
5. A file that's damaged or can't be read never counts as passed, and doesn't hide the others.
6. A plant's file or an amendment that isn't wholly understood checks nothing. So text that follows a
   line feed, a carriage return, a vertical tab, a form feed, U+0085, U+2028 or U+2029 is never taken
   as part of the comment before it.
7. What `--rules` prints, given back as a plant's file, gives the same reports.

## Other rules
- A limit itself is allowed, and "above" means strictly above.
- A ramp rate is positive even for cooling. A soak's interlock limits only its own segment's ramp.
- Forbidden means 0 %. An interlock between two additives is checked once, and names no segment or stage.
- An additive that isn't used has to be stored as 0 %. A blank one is missing.
- For a missing field, `--all` also lists each later rule that needs the field.
- An infinity or a NaN breaks its field's range, and each interlock that reads it.
- A start, soak or ramp that's missing, infinite or a NaN breaks every heating and cooling rule at that
  segment, even if the other values show that the segment stays out of the band.
- If several segments or stages break the same rule, the earliest comes first.
- Every file below a folder is checked, in order of name, whatever it's called. Anything there that
  isn't an export, including a symbolic link, is reported as unreadable. So is a named folder that has
  no files. An empty subfolder is passed over.
- A pipe that's named on the command line is read, even if that means waiting for good.
- A run that's killed leaves the results so far, so only the exit code says that a report is whole.
- No two names are printed alike. A byte that isn't UTF-8 is shown as in `\x{e4}`, a control
  character as in `\x0a`, and a backslash before an x as `\x5c`.
- Giving `--plant` or `--amend` twice is refused, with exit code 2, so that neither file is passed over.
- An amendment that has an unlike rule, and would list as too large, is refused for the unlike rule.
- In a plant's file, a limit needs a digit on each side of its point, so `.5` and `5.` are refused. Its
  maximum of 65504 is in the unit that it's written in.
- A good number that runs straight into a unit of its field, as in `1200°C`, is told that it needs a
  space and then a unit. One that runs into anything else is told that it's a bad number.
- A limit or a plant's rule number may have leading zeros, and is printed with them.
- A line that isn't UTF-8 is told so, even if it's a comment or also holds another kind of line break.
- If a field has several ranges, each of them applies.
