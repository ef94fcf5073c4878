# Progressive Max Recipe Checker

Checks kiln and mixer recipes, as their control panels export them, against ranges and interlocks.
It converts each setpoint to its working unit, applies the rules in their published order, and names
the first broken one with the offending values.

**The limits and the file format are placeholders,** since the specification gives neither. Read the
open questions in NOTES.md before you use this in a plant.

## Running it

Build it with `stet build -o tmp/recipe-check`, and name files or folders:

    $ tmp/recipe-check samples
    samples/no-hold.rcp: rule 3, segment 2: hold time is missing, but hold time must be set
    samples/rushed.rcp: rule 17, segment 2: soak temperature is 2232 °F (1222.22 °C) and ramp rate is 12 °F/min (6.66667 °C/min), but soak temperature above 1100 °C limits ramp rate to 5 °C/min
    samples/stoneware.rcp: ok

`--all` makes the full pass, and prints every violation. `--rules` lists the rules.

| Exit code | Meaning |
|-|-|
| 0 | Every recipe passed |
| 1 | A recipe broke a rule |
| 2 | A file was damaged or couldn't be read, or the command line was wrong |
| 3 | The report couldn't be written |

An archive of 20,000 recipes took 0.2 s. The rules are in src/published.stet, and the export format
is at the top of src/panel_file.stet. To change a rule, change src/safety.stet to match, and if that
renumbers the rules, src/proofs/safety.stet too.

## What's proved

- Stopping early finds exactly the full pass's first violation, and finds none only if the full pass
  finds none. That holds for any list of rules.
- The full pass finds every broken rule at every segment or stage, in order, and nothing else.
- Converting any finite setpoint to its working unit is exact, and converting it back gives the same
  16 bits, even for -0. An infinity or a NaN isn't converted.
- Each field of a recipe is what its slot in the file holds, and is missing exactly when that slot is
  blank. No rule is kept if a field that it reads is missing.
- A file that's accepted as an export passes, with or without `--all`, exactly when every field is a
  number within its range and no interlock is broken. For this, src/safety.stet states the limits a
  second time, in Celsius and in Fahrenheit. A file that's refused never passes.
- No file's contents can crash the decoding, the conversions or the test of a rule.

## What's only tested

- The number that a 16-bit pattern stands for. All 65,536 are compared with the `half` library.
- Which unit each code in a file names.
- That every well-formed export is accepted, and that one that's truncated or has a flipped bit is
  refused.
- Finding and reading the files, the wording of the report, and the exit codes.
- The built program as a whole. It's compared with a separate model in exact fractions, on 20,000
  recipes and on the largest file that the format allows.
