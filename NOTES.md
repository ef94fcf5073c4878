# Notes

## Open questions
1. **What are the real limits?** SPEC.md speaks of published rules, but gives none. The fields, the
   numbers and the order in src/published.stet are my own, chosen to be plausible for stoneware.
   A process engineer has to confirm or replace them before anyone releases a recipe on their word.
2. **What do the panels really write?** SPEC.md gives no layout and no sample, so the export format
   is my own too. Only src/panel_file.stet knows it.
3. **Can a recipe be for a kiln alone, or a mixer alone?** SPEC.md says that a recipe holds both, so
   one with no kiln segment or no mixer stage is refused.

## What must always hold
1. The violation that I'm shown is the first one that a full pass over every rule would show.
2. A recipe that passes the quick check passes the full one too.
3. A setpoint that's converted to the working unit and back has the same 16 bits as before.
4. A missing field is reported, and never taken for zero.
5. No recipe passes with a setpoint out of range or an interlock broken, whichever units it's in.
6. A file that's damaged or can't be read never counts as passed, and doesn't hide the others.
