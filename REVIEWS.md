# Reviews
The ticket "Lost rules and bad advice" settled the bug and the five questions below. README.md says what
holds today.

## 2027-01-07, at 61a9ebf: no bug found

### For the owner to decide
The ticket, README.md or NOTES.md allows each of these, but each lets a recipe pass without a warning.

1. **Should a carriage return inside a comment be refused?** Only a line feed ends a line, so an
   amendment that's saved with bare carriage returns and begins with a comment is all one comment.

       $ printf '# Kiln 2\rrule 10: soak temperature must be from 20 °C to 1200 °C\r' > kiln2.txt
       $ tmp/main --amend kiln2.txt samples/stoneware.rcp
       samples/stoneware.rcp: ok

   It ends with 0, though the recipe soaks at 1222 °C. With line feeds it breaks rule 10. A U+2028
   after a comment hides a rule in the same way. A plant's file that's saved with bare carriage returns
   is refused for having no ranges, but an amendment needs none.
2. **Should an amendment say when it replaces a rule that's about something else?** Take README.md's
   `rule 30: heating between 550 °C and 600 °C limits ramp rate to 2 °C/min`, and let the plant later add
   `rule 30: cooling between 500 °C and 1300 °C limits ramp rate to 3 °C/min`. A recipe that cools from
   1200 °C to 500 °C at 15 °C/min breaks the plant's rule, but is "ok" with the amendment. So a kiln can
   still fall behind the plant's rules, which is what amendments were meant to stop.
3. **Should a run say that its amendment has no rules?** One that's empty, or cut short in a comment or
   at the end of a line, is accepted, and the lost rules aren't applied. It's easily done:
   `--amend kiln2.txt --rules > kiln2.txt` ends with 0, and leaves just the built-in rules in the file.
   Every cut inside a rule was refused.

The two open questions in NOTES.md behave as described, and both fail safely. An empty subfolder, a
named pipe and a typed 0.3 % behave as the owner has settled.

### What was tried
- 30,000 made-up amendments, many with bytes changed or cut off, against a separate reader written from
  the tickets. The listings, the refusals and the first bad lines all agreed.
- 65,535 bit patterns in each unit but %, against limits in each unit of the same field, in exact
  fractions. Every verdict agreed. A time in minutes that falls exactly halfway between two six-digit
  numbers may be shown as either, which is harmless.
- An export cut at every byte, and doubled. An amendment in UTF-16, replaced during a run, reached
  through a link, or piped from `--rules`. A report piped back in, or written into the checked folder.
- Options repeated, empty, shortened and in odd orders, and a closed standard output.
- 22,705 names made of escapes, control characters and bad UTF-8, of which no two were printed alike.
  A path of 12,000 bytes, 100,000 files in one folder, and 50,000 paths on the command line.
- The largest export under 999 rules, and amendments of about 1 MB of zeros, spaces or line feeds, each
  in under a second. The longest report, of 64 million lines, took 47 s and 1 GB.

## 2027-01-07, at 6923164: one small bug, which fails safely

### Bug: README.md's way to allow a typed value often doesn't work from 10 upward
To allow a value that's typed at its limit, README.md says to "take the stored value from the report,
and round it outward to four places". The ticket for `--plant` asked for that advice. This recipe has a
typed 12.2 % of pore former, which is stored as 12.203125 %:

    $ echo UE1SWAEAAQABAAUAQAGwYAMASQlAWgoAAAoAAAoAAAoaSqOoOBE= | base64 -d > pore.rcp
    $ echo 'rule 16: pore former must be from 0 % to 12.2 %' > k.txt
    $ tmp/main --amend k.txt pore.rcp
    pore.rcp: rule 16: pore former is 12.2031 %, but pore former must be from 0 % to 12.2 %
    $ echo 'rule 16: pore former must be from 0 % to 12.2031 %' > k.txt
    $ tmp/main --amend k.txt pore.rcp
    pore.rcp: rule 16: pore former is 12.2031 %, but pore former must be from 0 % to 12.2031 %

- **The right answer:** a limit that's made as README.md says lets the recipe pass.
- **What happened:** it's refused again, with 1, and the report shows the value as equal to its limit.
  The verdict is right for the limit as written, and 12.2032 % passes. NOTES.md allows the six digits,
  so it's README.md's promise that's broken.
- **How often:** of the one-place values that aren't stored exactly, the advice failed for 48 of 80 from
  10 % to 20 %, and for 20 of 40 from 10 °C/min to 15 °C/min. It failed for hold times too, such as
  20.7 min. It worked for all 80 below 10 %.

### For the owner to decide
The three questions above still stand. These two also end with 0 for a recipe that should fail.

4. **Should a plant's file have to show that it's whole?** One that's cut at a line's end, anywhere after
   its last range, is accepted without the rules that followed. The first 16 lines of `--rules`, given
   to `--plant`, call samples/rushed.rcp "ok". Every cut inside a rule was refused. Question 3 also
   covers a pipe whose writer fails, as in `--amend <(cat absent.txt)`.
5. **Should `-h` beside a path be refused?** It prints the help, checks nothing and ends with 0, which
   README.md gives as "Every recipe passed". So does `tmp/main *` in a folder with a file called `-h`.
   Most commands do the same, and naming the folder is safe.

### What was tried
- 620 failures of single system calls in the built program, with ten kinds of error. Each gave the
  same report, or ended with 2 or 3 and said why.
- A reader that stalls for two minutes, an amendment that takes as long to come down a pipe, and
  non-blocking input and output. Signals, a limit on the report's size, and locked and leased files.
- During a run: a link repointed, a recipe replaced, a subfolder removed and the folder renamed. A
  recipe that's added after its folder was listed isn't seen.
- Paths with `..` after a link, with `/./` or with a trailing slash, and a link inside a folder that's
  named too. 20,000 paths through links, in about a second, and 20,000 with only 16 open files allowed.
- Every Unicode character in a name, each of which was read back from the report. Names such as
  `.hidden`, `~`, `C:\x` and `--all`, both below a folder and on the command line.
- All 65,536 bit patterns in %, which the last review left out, against four ranges in exact
  fractions. Every verdict and every digit agreed.
