# Progressive Max Recipe Checker

Checks kiln and mixer recipes, as their control panels export them, against ranges and interlocks,
which are built in or a plant's own. It converts each setpoint to its working unit, applies the rules
in their published order, and names the first broken one with the offending values.

## Running it

Build it with `stet build -o tmp/recipe-check`, and name files or folders:

    $ tmp/recipe-check samples
    samples/no-hold.rcp: rule 3, segment 2: hold time is missing, but hold time must be set
    samples/rushed.rcp: rule 17, segment 2: soak temperature is 2232 °F (1222.22 °C) and ramp rate is 12 °F/min (6.66667 °C/min), but soak temperature above 1100 °C limits ramp rate to 5 °C/min
    samples/stoneware.rcp: ok

`--all` makes the full pass, and prints every violation. `--rules` lists the rules. `--plant FILE`
replaces the built-in ranges and interlocks with those in FILE, with or without either.
`--amend FILE` changes just a few of the rules. The options may come in any order. `-h` prints the help,
checks nothing and ends with 0, even beside a path.

| Exit code | Meaning |
|-|-|
| 0 | Every recipe passed |
| 1 | A recipe broke a rule |
| 2 | A file was damaged or couldn't be read, or the plant's file, the amendment or the command line was wrong |
| 3 | The report couldn't be written |
| 141 | The report's reader went away, as with `head` |

An archive of 20,000 recipes took 0.2 s. The built-in rules are in src/built_in.stet, and the export
format is at the top of src/panel_file.stet. To change a built-in rule, change src/safety.stet and
test/model.py to match. If that renumbers the rules, src/proofs/safety.stet may need it too.

## A plant's own rules

To begin with the built-in rules, save what `--rules` prints and edit it. The file is UTF-8, of at
most 1,000,000 bytes. A leading byte-order mark, any spaces, tabs and carriage returns around a line,
empty lines, and lines that start with # are ignored. Lines end with a line feed, so one is bad, even
if it's a comment, if it holds any other carriage return, a vertical tab, a form feed, U+0085, U+2028
or U+2029. Every line that isn't ignored is one rule, with single spaces, in one of these forms:

    rule 9: ramp rate must be from 0.1 °C/min to 27 °F/min
    rule 20: binder above 3 % limits ramp rate to 2 °C/min
    rule 21: mixer speed above 600 rpm forbids fiber
    rule 30: heating between 550 °C and 600 °C limits ramp rate to 2 °C/min
    rule 31: cooling between 1100 °C and 1300 °C limits ramp rate to 3 °C/min

| Fields | Belong to | Units |
|-|-|-|
| ramp rate | a kiln segment | °C/min, °F/min, °C/s, °F/s |
| soak temperature | a kiln segment | °C, °F |
| hold time | a kiln segment | min, s |
| mixer speed | a mixer stage | rpm |
| deflocculant, binder, fiber, pore former | the batch's additives | % |

- **Numbers** go from 9 to 999. They must rise, and may have gaps. Reports give each rule's number and
  words as written. Rules 1 to 8, that each field must be set, always apply first. The file may begin
  with any of them, in order, exactly as `--rules` prints them.
- **A limit** is an unsigned decimal up to 65504, with at most four places, in any unit of its field.
- **Ranges.** Every field needs at least one. The low end can't be above the high end.
- **An interlock** ties any two different fields, except a kiln field and mixer speed. It's checked at
  each segment or stage that either belongs to. Only an additive can be forbidden.
- **Heating and cooling.** A segment starts at the previous one's soak temperature, and the first at
  20 °C. A rule limits each segment that moves its way through any part of its band, but not one that
  only touches an end. The band's first temperature must be below its second, even for cooling.

If the file can't be read or breaks any of that, nothing is checked, and the exit code is 2. Standard
error gives the first bad line, or else the first field that has no range:

    recipe-check: plant.txt: line 5: expected a space and then min or s after the limit's number

**A file of rules that's cut at a line's end can't be told from a shorter one.** It's accepted without
the rules that followed, so long as it's good as it stands. That goes for an amendment too. `--rules`
shows which rules apply.

**Stored values get no tolerance.** A panel stores the 16-bit float that's nearest to what was typed,
and that's compared exactly. So **a typed 0.3 % is stored as 0.300049 %, and breaks a limit of 0.3 %.**
The report rounds each value to six significant digits, so one that's just past a plant's limit can look
equal to it, as 2232 °F does to 1222.22 °C, and the report's own number may not be enough of a limit. To
allow the value, move **up for a high end, and down for a low end:**

1. Take the stored value from the report, in the panel's unit, and not the one in brackets.
2. Write it with six significant digits, adding zeros if it has fewer, and move the sixth by one.
3. If it has more than four places, round it the same way to four. Write the limit in that unit.

| Typed | Reported | End | Sixth digit moved | Limit |
|-|-|-|-|-|
| 0.3 % | 0.300049 % | high | 0.300050 | 0.3001 % |
| 0.45 °F/min | 0.449951 °F/min | low | 0.449950 | 0.4499 °F/min |
| 12.2 % | 12.2031 % | high | 12.2032 | 12.2032 % |
| 12.3 % | 12.2969 % | low | 12.2968 | 12.2968 % |
| 100.2 min | 100.188 min | low | 100.187 | 100.187 min |
| 1100.3 °C | 1100 °C | low | 1099.99 | 1099.99 °C |

A reported 0 or 65504 is exact, so use it as it is. For any value above 0.125, the next one that a panel
can store is still refused. Move up for an interlock's threshold, and for the limit after "limits". To
let a value touch a band without entering it, move the band's first temperature up, or its second down.

## Amending a few rules

A kiln or a product that needs a limit or two of its own can have an amendment, such as kiln2.txt:

    # Kiln 2 runs cooler, and takes the quartz inversion slowly.
    rule 10: soak temperature must be from 20 °C to 1200 °C
    rule 30: heating between 550 °C and 600 °C limits ramp rate to 2 °C/min

This replaces the built-in rule 10, adds a rule 30, and leaves the others as they are:

    $ tmp/recipe-check --amend kiln2.txt samples/stoneware.rcp
    samples/stoneware.rcp: rule 10, segment 2: soak temperature is 2232 °F (1222.22 °C), but soak temperature must be from 20 °C to 1200 °C

With `--plant`, it amends the plant's rules. `--rules` lists the result.

- It's written like a plant's file, with the same size limit and rising numbers, but needs only the
  rules that differ. One with only comments changes nothing. One with neither a rule nor a comment, as
  a failed copy leaves, is refused as empty.
- A rule whose number is in use **replaces that rule, and has to be like it.** Numbers match by value,
  so 009 replaces 9. Any other rule is added, and they all apply in order of number.
- Two rules are alike if they're ranges for the same field, interlocks with the same two fields in the
  same order ("forbids" and "limits" are alike), both heating, or both cooling. Their limits, bands and
  units may differ. So no amendment can take a field's last range.
- **A like rule is replaced silently, even by a looser one.** If the plant later adds a heating rule 30
  of its own, kiln2.txt replaces it, whatever its band. Look at `--rules` when either file changes.
- The amended rules' listing has to fit in 1,000,000 bytes, as a plant's file does.

To put a different kind of rule in another's place, relax the old one with a like rule that allows all
that you need, and add the new one under a free number. Here 15 °C/min is the top of the ramp's range:

    rule 17: soak temperature above 1100 °C limits ramp rate to 15 °C/min
    rule 30: heating between 1100 °C and 1300 °C limits ramp rate to 5 °C/min

A bad amendment is refused as a bad plant's file is. The plant's file has to be good by itself, and is
the one that's named if both are bad. Standard error gives the first badly written line, or else the
first that isn't like the rule that it would replace:

    recipe-check: mixer.txt: line 1: this isn't like the rule that it would replace, rule 19: mixer speed above 600 rpm forbids fiber

## What's proved

**Reading a file**
- A file's bytes are accepted exactly when they're a well-formed export: the right header, size and
  checksum, at least one segment and one stage, and in each slot a blank or a unit that suits the
  field. Anything else is called unreadable, and never passes.
- Each field has the unit and the 16 bits that its slot holds, and is missing exactly when that slot
  is blank.
- A finite 16-bit float is given the value that IEEE 754 defines. Converting it to its working unit
  is exact, and converting it back gives the same 16 bits, even for -0. An infinity or a NaN isn't
  converted.
- No file's contents can crash the decoding, the conversions or the test of a rule.

**Reading a plant's file or an amendment**
- If a plant's file is accepted, each line that isn't ignored is one of the rules that apply, word for
  word. The only other rules are 1 to 8.
- If an amendment is accepted, each line that isn't ignored is one of the rules that apply, word for
  word. So is each earlier rule, unless one of the lines has its number. There are no others.
- An amendment with neither a rule nor a comment is refused.
- A line that replaces a rule is like it, and reads the same fields. Which of the rules that read the
  same fields count as alike is only tested, for every pair of kinds.
- Either way, the rules apply in order of number, with 1 to 8 first. No two have the same number, none
  is above 999, and every field has a range.
- No comment in an accepted file holds a carriage return, a vertical tab, a form feed, U+0085, U+2028
  or U+2029, apart from carriage returns around it. So no rule can hide behind one.
- Each limit has the value that its digits spell, and is in a unit of its field. Ranges and bands have
  their ends in order, and each interlock ties or forbids only what it may.
- An export that passes obeys each of those rules.

Three more things here are only tested: that a name or a symbol, such as "binder" or "°F/min", is taken for
the right field or unit; that every good file is accepted; and that one whose numbers don't rise is
refused.

**Checking a recipe**
- Under a plant's rules, or any amended rules, an export passes, with or without `--all`, exactly when
  it obeys each one, whatever the units. For this, src/meaning.stet states each kind of rule a second
  time, in Fahrenheit and in seconds.
- Under the built-in rules, an export passes, with or without `--all`, exactly when every field is a
  number within its range and no interlock is broken. For this, src/safety.stet states the limits a
  second time, in Celsius and in Fahrenheit. That's about passing or failing. Which range or interlock
  gets the blame is only tested.
- The full pass finds every broken rule at every segment or stage, in order, and nothing else.
  Stopping early finds exactly its first violation, and finds none only if the full pass finds none.
  Both hold for any list of rules.
- A file's report describes the full pass's first violation, and with `--all`, each of them in order.
  So both reports begin with the same line.
- If any field is blank, the report begins with a field that really is blank, and says that it's
  missing, whatever else is wrong, and under any plant's rules or amendment. The full pass finds
  every blank field. A rule that reads a missing field always counts as broken.
- A violation's line gives its rule's number and its segment or stage, and names each value that the
  rule reads, as it is in that segment or stage. Turning a value into digits and a unit's symbol is
  only tested, and so is naming the start temperature.

**Running the command**
- With `--plant`, every recipe is judged by the rules that were read from that file, and otherwise by
  the built-in ones. With `--amend`, it's by those rules as that file amends them. If either file
  can't be read or is refused, nothing is checked, nothing goes to standard output, and the check ends
  with 2. The amendment only gets the blame if the plant's file was accepted, or there is none.
- Each file is judged on the bytes that were read: by the full pass with `--all`, and otherwise by
  stopping early.
- Each path that's checked gets at least one result, and no verdict is dropped.
- A file's verdict is printed before the disk is touched again, even in a run that never finishes.
  Putting it into lines, under the file's name, is only tested.
- The check ends with 0 if every result is "ok", with 2 if any is "unreadable", and otherwise with 1.
  If any file or folder fails to be read, it ends with 2.
- If every read works and no folder is empty, only a damaged file is called unreadable.
- All of this is about the files that the command reaches. That it reaches every one is only tested.

Unless it says otherwise, each point is about a run that finishes, and not one that runs out of
memory. Only one file's violations are held at a time. With `--all`, the largest export, breaking 984
of a plant's rules at every segment, took 1 GB and about a minute. The checksum is the standard
library's CRC-32.

## What's only tested

- That the built-in rules are in their published order, and that each range and interlock is blamed
  for its own faults.
- Which field or unit each name or symbol stands for, both in a file of rules and in a report.
- That a good plant's file or amendment is accepted, that its numbers have to rise, and that a bad
  one's first fault is the one that's named.
- That what `--rules` prints, given back as a plant's file, gives the same reports.
- The report's words: the rules' texts, the six digits of a value, the reason that a file is refused,
  and the file's name in front of each line, from which any name can be read back.
- That every path on the command line, and every file below a folder, is reached and printed in
  order. A file that can't be read is reported and hides no other, which is tried with a failure of
  each disk call in turn.
- That the way to allow a typed value works, which is tried on every value from 0 to 65504 that a panel
  can store, at both ends.
- That the checksum catches a flipped bit.
- Reading the command line, and that the program exits with the check's code, or with 3 or 141 for a
  lost report.
- The built program as a whole. Every line that it prints is compared with a separate model in exact
  fractions, on 20,000 recipes, on the largest file that the format allows, under 21 made-up plants'
  files and with 61 made-up amendments, one of each the largest allowed. The lines of the longest report
  are only counted.
