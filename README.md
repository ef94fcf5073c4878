# Progressive Max Recipe Checker

Checks kiln and mixer recipes, as their control panels export them, against ranges and interlocks.
It converts each setpoint to its working unit, applies the rules in their published order, and names
the first broken one with the offending values.

**The limits and the file format are placeholders,** since the specification gives neither. Read the
open questions in NOTES.md before you use this in a plant.

## Running it

Build it with `stet build -o tmp/recipe-check`, and name files or folders:

    $ tmp/recipe-check samples
    samples/no-hold.rcp: rule 3, segment 2: hold time is missing, but hold time must be set
    samples/rushed.rcp: rule 17, segment 2: soak temperature is 2232 °F (1222.22 °C) and ramp rate is 12 °F/min (6.66667 °C/min), but soak temperature above 1100 °C limits ramp rate to 5 °C/min
    samples/stoneware.rcp: ok

`--all` makes the full pass, and prints every violation. `--rules` lists the rules.

| Exit code | Meaning |
|-|-|
| 0 | Every recipe passed |
| 1 | A recipe broke a rule |
| 2 | A file was damaged or couldn't be read, or the command line was wrong |
| 3 | The report couldn't be written |
| 141 | The report's reader went away, as with `head` |

An archive of 20,000 recipes took 0.2 s. The rules are in src/published.stet, and the export format
is at the top of src/panel_file.stet. To change a rule, change src/safety.stet and test/archive.py to
match. If that renumbers the rules, src/proofs/safety.stet and src/blanks.stet may need it too.

## What's proved

**Reading a file**
- A file's bytes are accepted exactly when they're a well-formed export: the right header, size and
  checksum, at least one segment and one stage, and in each slot a blank or a unit that suits the
  field. Anything else is called unreadable, and never passes.
- Each field has the unit and the 16 bits that its slot holds, and is missing exactly when that slot
  is blank.
- A finite 16-bit float is given the value that IEEE 754 defines. Converting it to its working unit
  is exact, and converting it back gives the same 16 bits, even for -0. An infinity or a NaN isn't
  converted.
- No file's contents can crash the decoding, the conversions or the test of a rule.

**Checking a recipe**
- An export passes, with or without `--all`, exactly when every field is a number within its range
  and no interlock is broken. For this, src/safety.stet states the limits a second time, in Celsius
  and in Fahrenheit. That covers the rules as a whole. Which range or interlock gets the blame is
  only tested.
- The full pass finds every broken rule at every segment or stage, in order, and nothing else.
  Stopping early finds exactly its first violation, and finds none only if the full pass finds none.
  Both hold for any list of rules.
- A file's report describes the full pass's first violation, and with `--all`, each of them in order.
  So both reports begin with the same line.
- If any field is blank, the report begins with a field that really is blank, and says that it's
  missing, whatever else is wrong. The full pass finds every blank field. No rule is kept if a field
  that it reads is missing.
- A violation's line gives its rule's number and its segment or stage, and names each value that the
  rule reads, as it is in that segment or stage. Turning a value into digits and a unit's symbol is
  only tested.

**Running the command**
- Each file is judged on the bytes that were read, by the full pass exactly if `--all` is given.
- Each path that's checked gets at least one result, and no verdict is dropped.
- A file's verdict is printed before the disk is touched again, even in a run that never finishes.
  Putting it into lines, under the file's name, is only tested.
- The check ends with 0 if every result is "ok", with 2 if any is "unreadable", and otherwise with 1.
  If any file or folder fails to be read, it ends with 2.
- If every read works and no folder is empty, only a damaged file is called unreadable.
- These cover the files that it comes to. Finding them all is only tested.

The other claims about results cover the runs that finish, and not one that runs out of memory. Only
one file's result is held at a time, which took 350 MB for `--all` on the largest files. The rules
don't depend on any check at run time. The checksum is the standard library's CRC-32.

## What's only tested

- That the rules are in their published order, and that each range and interlock is blamed for its
  own faults.
- The report's words: the fields' names, the units' symbols, the rules' texts, the six digits of a
  value, the reason that a file is refused, and the file's name in front of each line, from which
  any name can be read back.
- That every path on the command line, and every file below a folder, is reached and printed in
  order. A file that can't be read is reported and hides no other, which is tried with a failure of
  each disk call in turn.
- That the checksum catches a flipped bit.
- Reading the command line, and that the program exits with the check's code, or with 3 or 141 for a
  lost report.
- The built program as a whole. Every line that it prints is compared with a separate model in exact
  fractions, on 20,000 recipes and on the largest file that the format allows.
