# Progressive Max Recipe Checker

This command checks the recipes that kiln and mixer control panels export, so that a bad one is caught
before it runs. For each recipe, it says "ok", or names the first broken rule and the values that
break it. It can check one file before release, or a whole archive each night.

## Recipes and rules

A recipe has three parts:

- The kiln's program is a list of **segments.** In each one, the kiln heats or cools at a ramp rate
  until it reaches a soak temperature, and then stays there for a hold time.
- The mixer's program is a list of **stages,** each of which has one mixer speed.
- Four **additives** are each given once, as a percentage of the whole batch.

Each of those settings is a **field.** A panel stores it as a 16-bit float with a unit, or leaves it
blank. The checker converts it to the **working unit,** which is the first in its row below. The
layout of an export file is at the top of src/panel_file.stet.

| Fields | Belong to | Units |
|-|-|-|
| ramp rate | a kiln segment | °C/min, °F/min, °C/s, °F/s |
| soak temperature | a kiln segment | °C, °F |
| hold time | a kiln segment | min, s |
| mixer speed | a mixer stage | rpm |
| deflocculant, binder, fiber, pore former | the batch | % |

Rules apply in order of number. Rules 1 to 8 always come first, and say that each field must be set.
The other built-in rules are **ranges,** which give a field's lowest and highest value, and
**interlocks,** which limit one field while another is above a threshold.

## Running it

Build it from the project's top folder with `stet build -o tmp/recipe-check`. Then name files, or
folders to check to any depth:

    $ tmp/recipe-check samples
    samples/no-hold.rcp: rule 3, segment 2: hold time is missing, but hold time must be set
    samples/rushed.rcp: rule 17, segment 2: soak temperature is 2232 °F (1222.22 °C) and ramp rate is 12 °F/min (6.66667 °C/min), but soak temperature above 1100 °C limits ramp rate to 5 °C/min
    samples/stoneware.rcp: ok

| Option | What it does |
|-|-|
| `--all` | It makes the full pass, which prints every violation and doesn't stop at the first. |
| `--rules` | It lists the rules that apply, in place of checking recipes. |
| `--plant FILE` | It replaces the built-in ranges and interlocks with a plant's own rules. |
| `--amend FILE` | It changes a few of the built-in rules, or of the plant's. |
| `-h` | It prints the help, checks nothing and ends with 0, even beside a path. |

The options may be combined in any order. If one file breaks a rule and another can't be read, the
exit code is 2.

| Exit code | Meaning |
|-|-|
| 0 | Every recipe passed |
| 1 | A recipe broke a rule |
| 2 | A file was damaged or couldn't be read, or the plant's file, the amendment or the command line was wrong |
| 3 | The report couldn't be written |
| 141 | The report's reader went away, as with `head` |

An archive of 20,000 recipes took 0.2 s. Only one file's violations are held at a time. With `--all`,
the largest export, breaking 984 of a plant's rules at every segment, took 1 GB and about a minute.

## A plant's own rules

To begin with the built-in rules, save what `--rules` prints and edit it. This file has every form of
rule, including two that limit heating or cooling through a **band** of temperatures:

    $ cat sample-rules/plant.txt
    rule 9: ramp rate must be from 0.1 °C/min to 27 °F/min
    rule 10: soak temperature must be from 68 °F to 2372 °F
    rule 11: hold time must be from 0 s to 720 min
    rule 12: mixer speed must be from 10 rpm to 1500 rpm
    rule 13: deflocculant must be from 0 % to 1 %
    rule 14: binder must be from 0 % to 5 %
    rule 15: fiber must be from 0 % to 3 %
    rule 16: pore former must be from 0 % to 20 %
    rule 20: binder above 3 % limits ramp rate to 2 °C/min
    rule 21: mixer speed above 600 rpm forbids fiber
    rule 40: heating between 550 °C and 600 °C limits ramp rate to 2 °C/min
    rule 41: cooling between 1100 °C and 1300 °C limits ramp rate to 3 °C/min
    $ tmp/recipe-check --plant sample-rules/plant.txt samples/stoneware.rcp
    samples/stoneware.rcp: rule 40, segment 1: start temperature is 20 °C, soak temperature is 600 °C and ramp rate is 5 °C/min, but heating between 550 °C and 600 °C limits ramp rate to 2 °C/min

- **The file** is UTF-8. Both it and the listing that `--rules` prints for it have to fit in
  1,000,000 bytes.
- **Each line** is one rule, written with single spaces. A leading byte-order mark, any spaces, tabs and
  carriage returns around a line, empty lines, and comments, which start with #, are ignored. Lines end
  with a line feed, so one is bad, even if it's a comment, if it holds any other carriage return, a
  vertical tab, a form feed, U+0085, U+2028 or U+2029.
- **Numbers** go from 9 to 999. They must rise, and may have gaps. Reports give each rule's number and
  words as written. Rules 1 to 8 can't be changed, but the file may begin with any of them, in order,
  exactly as `--rules` prints them.
- **A limit** is an unsigned decimal up to 65504, with at most four places, in any unit of its field.
- **A range** is needed for every field. Its low end can't be above its high end.
- **An interlock** ties any two different fields, except a kiln field and mixer speed. It's checked at
  each segment or stage that either belongs to. Only an additive can be forbidden.
- **Heating and cooling.** A segment starts at the previous one's soak temperature, and the first at
  20 °C. A rule limits each segment that moves its way through any part of its band, but not one that
  only touches an end. The band's first temperature must be below its second, even for cooling.

If the file can't be read or breaks any of that, nothing is checked, and the exit code is 2. Standard
error gives the first bad line, or else the first field that has no range:

    $ sed 's/720 min/12 h/' sample-rules/plant.txt > tmp/plant.txt
    $ tmp/recipe-check --plant tmp/plant.txt samples
    recipe-check: tmp/plant.txt: line 3: expected a space and then min or s after the limit's number

**A file of rules that's cut at a line's end can't be told from a shorter one.** It's accepted without
the rules that followed, so long as it's good as it stands. That goes for an amendment too.

## Amending a few rules

A kiln or a product that needs a limit or two of its own can have an amendment. This one replaces the
built-in rule 10, adds a rule 30, and leaves the others as they are:

    $ cat sample-rules/kiln2.txt
    # Kiln 2 runs cooler, and takes the quartz inversion slowly.
    rule 10: soak temperature must be from 20 °C to 1200 °C
    rule 30: heating between 550 °C and 600 °C limits ramp rate to 2 °C/min
    $ tmp/recipe-check --amend sample-rules/kiln2.txt samples/stoneware.rcp
    samples/stoneware.rcp: rule 10, segment 2: soak temperature is 2232 °F (1222.22 °C), but soak temperature must be from 20 °C to 1200 °C

- It's written like a plant's file, with the same limits on its size and on the resulting listing, but
  needs only the rules that differ. One with only comments changes nothing. One with neither a rule nor
  a comment, as a failed copy leaves, is refused as empty.
- A rule whose number is in use **replaces that rule, and has to be like it.** Numbers match by value,
  so 009 replaces 9. Any other rule is added.
- Two rules are alike if they're ranges for the same field, interlocks with the same two fields in the
  same order ("forbids" and "limits" are alike), both heating, or both cooling. Their limits, bands and
  units may differ. So no amendment can take a field's last range.
- **A like rule is replaced silently, even by a looser one.** If the plant later adds a heating rule 30
  of its own, kiln2.txt replaces it, whatever its band. Look at `--rules` when either file changes.

To put a different kind of rule in another's place, relax the old one with a like rule that allows all
that you need, and add the new one under a free number. Here 15 °C/min is the top of the ramp's range:

    $ cat sample-rules/crystal.txt
    rule 17: soak temperature above 1100 °C limits ramp rate to 15 °C/min
    rule 30: heating between 1100 °C and 1300 °C limits ramp rate to 5 °C/min
    $ tmp/recipe-check --amend sample-rules/crystal.txt samples/rushed.rcp
    samples/rushed.rcp: rule 19, stage 2: mixer speed is 750 rpm and fiber is 1 %, but mixer speed above 600 rpm forbids fiber

A bad amendment is refused as a bad plant's file is. The plant's file has to be good by itself, and is
the one that's named if both are bad. Standard error gives the first badly written line, or else the
first that isn't like the rule that it would replace:

    $ echo 'rule 19: mixer speed above 600 rpm forbids binder' > tmp/mixer.txt
    $ tmp/recipe-check --amend tmp/mixer.txt samples
    recipe-check: tmp/mixer.txt: line 1: this isn't like the rule that it would replace, rule 19: mixer speed above 600 rpm forbids fiber

## Allowing a value that was typed at its limit

**Stored values get no tolerance.** A panel stores the 16-bit float that's nearest to what was typed,
and that's compared exactly. So **a typed 0.3 % is stored as 0.300049 %, and breaks a limit of 0.3 %.**
The report rounds each value to six significant digits, so one that's just past a plant's limit can look
equal to it, as 2232 °F does to 1222.22 °C, and the report's own number may not be enough of a limit. To
allow the value, move **up for a high end, and down for a low end:**

1. Take the stored value from the report, in the panel's unit, and not the one in brackets.
2. Write it with six significant digits, adding zeros if it has fewer, and move the sixth by one.
3. If it has more than four places, round it the same way to four. Write the limit in that unit.

| Typed | Reported | End | Sixth digit moved | Limit |
|-|-|-|-|-|
| 0.3 % | 0.300049 % | high | 0.300050 | 0.3001 % |
| 0.45 °F/min | 0.449951 °F/min | low | 0.449950 | 0.4499 °F/min |
| 12.2 % | 12.2031 % | high | 12.2032 | 12.2032 % |
| 12.3 % | 12.2969 % | low | 12.2968 | 12.2968 % |
| 100.2 min | 100.188 min | low | 100.187 | 100.187 min |
| 1100.3 °C | 1100 °C | low | 1099.99 | 1099.99 °C |

A reported 0 or 65504 is exact, so use it as it is. For any value above 0.125, the next one that a panel
can store is still refused. Move up for an interlock's threshold, and for the limit after "limits". To
let a value touch a band without entering it, move the band's first temperature up, or its second down.

## What's proved

These hold for every input, in any run that finishes.

- **Exports.** A file is accepted exactly when it has the right header, size and CRC-32, at least one
  segment and one stage, and a blank or a suitable unit for each field. Each field is then what the
  file holds. No contents can crash the decoding, the conversions or the test of a rule.
- **Conversions.** A finite 16-bit float gets the value that IEEE 754 defines. Converting it to its
  working unit is exact, and converting it back gives the same 16 bits.
- **Files of rules.** If one is accepted, each line that isn't ignored becomes a rule, word for word,
  and no comment hides one behind another kind of line break. No rule is made up. The resulting rules
  are in order of number, with 1 to 8 first. Their limits have the values that their digits spell, and
  they meet the conditions above on ranges, interlocks and bands.
- **Amendments.** An earlier rule only gives way to a line that has its number and reads the same
  fields. An empty amendment is refused.
- **Passing.** An export passes exactly when it's accepted and obeys every rule that applies, whatever
  the units.
- **Stopping early.** The full pass finds every violation, in order, and nothing else. Without `--all`,
  the report is just the first of them.
- **Reports.** If any field is blank, the report begins by saying that a blank one is missing. Each
  violation gives its rule's number, its segment or stage, and the fields that the rule reads there.
- **Choosing the rules.** Recipes are judged by the rules that the options name. If a file of rules
  can't be read or is refused, nothing is checked, and the check ends with 2.
- **Results.** Each file that's read is judged on its own bytes, and its result is printed before the
  disk is touched again. The check ends with 2 if any file or folder is unreadable, with 0 if every
  recipe passes, and otherwise with 1.

## What's only tested

- The built-in rules are in the right order, and each is blamed for its own faults.
- Each name or symbol, such as "binder" or "°F/min", stands for the right field or unit.
- A good file of rules is accepted, one whose numbers don't rise is refused, and a bad one's first fault
  is named. An amendment replaces just the kinds of rule that are called alike above.
- What `--rules` prints, given back as a plant's file, gives the same reports.
- The report's words are right, including a value's digits, the start temperature and the reason that a
  file is refused. Each result is put into the right lines, under its file's name.
- Every path, and every file below a folder, is reached in order, even if a disk call fails.
- The checksum catches a flipped bit.
- The way to allow a typed value works for every value from 0 to 65504 that a panel can store.
- The command line is read correctly, and the program exits with the check's code, or with 3 or 141.
- The built program prints the examples above. It also agrees with a separate model, line for line, on
  20,000 recipes, on made-up files of rules, and on the largest file of each kind. The lines of the
  longest report are only counted.
