# Notes

## Open questions
1. **What are the real limits?** SPEC.md speaks of published rules, but gives none. The fields, the
   numbers and the order in src/published.stet are my own, chosen to be plausible for stoneware.
   A process engineer has to confirm or replace them before anyone releases a recipe on their word.
2. **What do the panels really write?** SPEC.md gives no layout and no sample, so the export format
   is my own too. Only src/panel_file.stet knows it.
3. **Can a recipe be for a kiln alone, or a mixer alone?** SPEC.md says that a recipe holds both, so
   one with no kiln segment or no mixer stage is refused.
4. **Should a hot soak also limit the ramp that leaves it?** Only the ramp toward it is limited, so a
   recipe passes that soaks at 1300 °C and then cools at 15 °C/min. If "requires a slower ramp" is
   meant to cover cooling, the interlocks have to read the next segment too.
5. **Should an empty subfolder fail the run?** It's passed over, so if `archive/2020` is a share that
   isn't mounted, `archive` can still end with 0. Reporting it would fail the nightly job on every
   folder that's just new. For now, name each share on the command line, where an empty one is reported.
6. **Should a limit that's typed in another unit pass?** 0.45 °F/min is exactly the lowest ramp rate,
   but the panel stores 0.449951, which is refused. Allowing the 16-bit float that's nearest to a
   limit would pass it, and let a kiln run up to 0.05 % past that limit.
7. **Should a pipe that's named on the command line be refused?** It's read, so `/dev/stdin` works. But
   `archive/*` then waits for good at a pipe that nobody writes to, where `archive` reports it and
   goes on.

## What must always hold
1. The violation that I'm shown is the first one that a full pass over every rule would show.
2. A recipe that passes the quick check passes the full one too.
3. A setpoint that's converted to the working unit and back has the same 16 bits as before.
4. A missing field is reported, and never taken for zero.
5. No recipe passes with a setpoint out of range or an interlock broken, whichever units it's in.
6. A file that's damaged or can't be read never counts as passed, and doesn't hide the others.

## Other rules
- The working units are °C, minutes, °C/min, rpm and percent of the batch.
- A limit itself is allowed, and "above" means strictly above.
- The stored value is what's judged, with no tolerance, since it's what the panel will run. So a typed
  0.15 °F/s, which a 16-bit float holds as 0.150024, is above 5 °C/min.
- Values are shown to six significant digits, as stored and then in the working unit.
- A ramp rate is how fast the kiln moves to that segment's soak temperature, whether it heats or
  cools, so it's always positive. A soak's interlock limits its own segment's ramp.
- Additives belong to the whole batch, so a fast speed in any stage forbids them. Forbidden means 0 %.
- An additive that isn't used has to be stored as 0 %. A blank one is missing.
- The rules for missing fields come first. `--all` also lists each later rule that needs the field.
- An infinity or a NaN breaks its field's range, and each interlock that reads it.
- If several segments or stages break the same rule, the earliest comes first.
- A unit that doesn't suit its field, such as a hold time in °C, makes the file unreadable.
- Every file below a folder is checked, in order of name, whatever it's called. Anything there that
  isn't an export, including a symbolic link, is reported as unreadable. So is a named folder that has
  no files.
- Each file's result is printed as soon as it's known, so a run that's killed leaves the results so
  far. Only the exit code says that a report is whole.
- No two names are printed alike. A byte that isn't UTF-8 is shown as in `\x{e4}`, a control
  character as in `\x0a`, and a backslash before an x as `\x5c`.
- If one file is unreadable and another breaks a rule, the exit code is 2.
