# Reviews

## 2027-01-07, at 61a9ebf: no bug found

### For the owner to decide
The ticket, README.md or NOTES.md allows each of these, but each lets a recipe pass without a warning.

1. **Should a carriage return inside a comment be refused?** Only a line feed ends a line, so an
   amendment that's saved with bare carriage returns and begins with a comment is all one comment.

       $ printf '# Kiln 2\rrule 10: soak temperature must be from 20 °C to 1200 °C\r' > kiln2.txt
       $ tmp/main --amend kiln2.txt samples/stoneware.rcp
       samples/stoneware.rcp: ok

   It ends with 0, though the recipe soaks at 1222 °C. With line feeds it breaks rule 10. A U+2028
   after a comment hides a rule in the same way. A plant's file that's saved with bare carriage returns
   is refused for having no ranges, but an amendment needs none.
2. **Should an amendment say when it replaces a rule that's about something else?** Take README.md's
   `rule 30: heating between 550 °C and 600 °C limits ramp rate to 2 °C/min`, and let the plant later add
   `rule 30: cooling between 500 °C and 1300 °C limits ramp rate to 3 °C/min`. A recipe that cools from
   1200 °C to 500 °C at 15 °C/min breaks the plant's rule, but is "ok" with the amendment. So a kiln can
   still fall behind the plant's rules, which is what amendments were meant to stop.
3. **Should a run say that its amendment has no rules?** One that's empty, or cut short in a comment or
   at the end of a line, is accepted, and the lost rules aren't applied. It's easily done:
   `--amend kiln2.txt --rules > kiln2.txt` ends with 0, and leaves just the built-in rules in the file.
   Every cut inside a rule was refused.

The two open questions in NOTES.md behave as described, and both fail safely. An empty subfolder, a
named pipe and a typed 0.3 % behave as the owner has settled.

### What was tried
- 30,000 made-up amendments, many with bytes changed or cut off, against a separate reader written from
  the tickets. The listings, the refusals and the first bad lines all agreed.
- 65,535 bit patterns in each unit but %, against limits in each unit of the same field, in exact
  fractions. Every verdict agreed. A time in minutes that falls exactly halfway between two six-digit
  numbers may be shown as either, which is harmless.
- An export cut at every byte, and doubled. An amendment in UTF-16, replaced during a run, reached
  through a link, or piped from `--rules`. A report piped back in, or written into the checked folder.
- Options repeated, empty, shortened and in odd orders, and a closed standard output.
- 22,705 names made of escapes, control characters and bad UTF-8, of which no two were printed alike.
  A path of 12,000 bytes, 100,000 files in one folder, and 50,000 paths on the command line.
- The largest export under 999 rules, and amendments of about 1 MB of zeros, spaces or line feeds, each
  in under a second. The longest report, of 64 million lines, took 47 s and 1 GB.
