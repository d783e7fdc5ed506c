# Notes

## What must always hold
1. Every minute that I offered, and didn't exclude, is in one of my shifts. An exclusion takes only
   the time it covers, and the rest of my shift stays, in as few pieces as it can.
2. I'm never listed for a minute that I didn't offer, or that I excluded. So joining never bridges a
   break.
3. Two of my listed shifts overlap or touch only if their run is longer than 24 hours.
4. My alternate weeks come every 14 days from my starting date, across New Year's too.
5. "The last Tuesday" is the last one, in long, short and leap months, and yearly dates such as the
   holidays run unbroken across New Year's.
6. My shifts, and what's said of any minute, are the same in every span that has them.
7. A line that's malformed or ambiguous is never guessed at or skipped. I'm shown the spot, and
   there's no list, cover or gaps until it's mended.
8. Every minute of the span that has fewer volunteers than it needs is in exactly one gap, with the
   right numbers, and no other minute is in any.
9. I'm counted at a minute, once, exactly when the ordinary list gives me a shift that has it.

## Other rules
- Names that differ only in the amount of space around their words are one volunteer, shown as first
  written. "Jo Ann" and "Joann" are two. Names of days are compared as volunteers' are.
- A name can't contain `:`, `=` or `#`. If it ends in a digit, a date after it needs a space after
  the colon, or the two look like a time.
- A name is checked as names are compared. So the Greek question mark counts as the `;` that it looks
  like, and invisible characters don't hide `need` or `needs`.
- In a name, a digit is a decimal one, so it can't begin with `½` or `Ⅳ`. A letter's accent may be
  typed either way, so `Needé` and `Neeḍ` are names.
- Volunteers are listed in the order that they first appear, with "no shifts" if the span has none.
- Each wrong line gets one error, for its first mistake. Columns count characters.
- A weekday, or a count such as `first`, that's repeated in one list is refused as a likely slip.
- Days can't be given the same name twice, or be named `first` to `fifth` or `last`.
- The file is UTF-8. A control character other than a tab is refused, even in a comment, and so is a
  mark that changes the direction of text.
- Byte-order marks are ignored wherever they are, so that files can be joined.
- A wrong line counts as a volunteer's hours if it has their name and colon, and the next word isn't
  `away`. Their `away` lines below it aren't told that no line gives hours.
- A wrong definition, even one with a bad character, isn't reported again where its name is used. The
  "Friday night" check of time away waits for anyone who offers those days.
- A need's number may have leading zeros. A date may follow its colon with no space.
- With `--gaps`, lost output exits with 3 even if there are gaps, and a `need` line counts even if it
  has no time in the span.
- A reader that closes the pipe, as `head` does, ends the tool quietly with 141, whatever it's printing.
