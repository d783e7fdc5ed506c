# Notes

## Open questions
- **Should an `except` be checked for "Friday night" against a run too?** Beside
  `every Saturday, 00:00 to 6am`, the line `every Friday, 10pm to midnight, except Friday from 2am to 3am`
  is accepted and removes nothing. An `except` applies to its own line alone, so the error's advice,
  to name the next day, wouldn't mend it.

The owner has settled six earlier questions, all as built, and README.md gives each under "Limits".
Shifts are listed whole, exclusions go by calendar days, there's no time zone, "Friday night" is
noticed by weekdays, `10:00 to 02:00` is 16 hours, and `O'Neil` and `O’Neil` are two volunteers.
Two more were settled the other way: `need2:`, `need-2:` and `Needed 2:` are refused.

## What must always hold
1. Every minute that I offered, and didn't exclude, is in one of my shifts.
2. I'm never listed for a minute that I didn't offer, or that I excluded.
3. An exclusion takes only the time it covers. The rest of my shift stays, in as few pieces as it can.
4. My alternate weeks come every 14 days from my starting date, across New Year's too.
5. My shifts are the same whatever span is asked for.
6. "The last Tuesday" is the last one, in long, short and leap months, and yearly dates such as the
   holidays run unbroken across New Year's.
7. A phrase that's malformed or ambiguous is never guessed at or skipped. I'm shown the spot, and
   no shifts are listed until it's mended.
8. Every minute of the span that has fewer volunteers than it needs is in exactly one gap, with the
   right numbers, and no other minute is in any.
9. I'm counted at a minute, once, exactly when the ordinary list gives me a shift that has it.
10. What's said of a minute is the same in every span that has it.
11. Joining never bridges a break. Every minute of a joined shift is one that I offered and didn't
    exclude.
12. Two of my listed shifts overlap or touch only if their run is longer than 24 hours.
13. A line that's refused never reaches a list, the cover or the gaps.
14. The checks for slips only refuse. They never change the answer for a file that's accepted.

## Other rules
- Names that differ only in case, invisible characters or the amount of space around their words are
  one volunteer, shown as first written. "Jo Ann" and "Joann" are two. Names of days are compared in
  the same way.
- A name can't contain `:`, `=` or `#`. If it ends in a digit, a date after it needs a space after
  the colon, or the two look like a time.
- A volunteer's name is checked as names are compared, so the Greek question mark counts as the `;`
  that it looks like. A digit is a decimal one, so a name can't begin with `½` or `Ⅳ`.
- Volunteers are listed in the order that they first appear, with "no shifts" if the span has none.
- A run's length is on the wall clock, and takes in its shifts outside the span. So the span never
  decides what's joined (rule 5).
- Each wrong line gets one error, for its first mistake. Columns count characters.
- A weekday, or a count such as `first`, that's repeated in one list is refused as a likely slip.
- Days can't be given the same name twice, or be named `first` to `fifth` or `last`.
- The file is UTF-8. A control character other than a tab is refused, even in a comment, and so is a
  mark that changes the direction of text.
- Byte-order marks are ignored wherever they are, so that files can be joined.
- An `away` line is checked for the "Friday night" ambiguity against all of that volunteer's lines,
  above it and below. An `except` is checked against its own line alone, even if that's part of a run.
- A wrong line counts as a volunteer's hours if it has their name and colon, and the next word isn't
  `away`. Their `away` lines below it aren't told that no line gives hours.
- A wrong definition, even one with a bad character, isn't reported again where its name is used. The
  "Friday night" check of time away waits for anyone who offers those days.
- `need` and `needs` are recognized as names are compared, so invisible characters don't hide them.
  Anything but a letter ends the word, so `Need, Sam` and `Need-Smith` are wrong lines. A letter of
  any script counts, with its accent typed either way, so `Needé` and `Neeḍ` are names.
- A need's number may have leading zeros. A date may follow its colon with no space.
- With `--gaps`, a wrong phrase is reported ahead of a missing `need` line, and lost output exits with
  3 even if there are gaps. A `need` line counts even if it has no time in the span.
- A reader that closes the pipe, as `head` does, ends the tool quietly with 141, whatever it's printing.
