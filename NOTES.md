# Notes

## Open questions
- **Is a shift that crosses the edge of the span cut there?** The spec doesn't say. It's listed
  whole, so that it reads the same in every span. Two lists for spans that meet both show it.
- **Should excluding Friday cancel all of Friday's overnight shift?** The spec says that an
  exclusion removes only the time it covers, so the hours after midnight stay.
- **Does "the local clock" call for a time zone?** It's taken to mean the clock on the wall. No zone
  is read, so 10pm to 6am is listed as that on the nights when the clocks change, and so is a time
  that the clocks skip or repeat.
- **Should "Friday night" be noticed by dates, and not just by weekdays?** In
  `every December 24, 10pm to 6am, except every December 24 from 2am to 3am`, the exclusion is read
  by its calendar day, so it removes nothing and gets no error.
- **Should `10:00 to 02:00` be refused?** With both times in HH:MM it's on the 24-hour clock, so
  it's 16 hours, though 10am to 2pm may be meant.
- **Should more spellings be one volunteer?** `O'Neil` and `O’Neil` are two, and so are Turkish
  `Işık` and `IŞIK`. Both are listed, and one's time away doesn't apply to the other.

## What must always hold
1. Every minute that I offered, and didn't exclude, is in one of my shifts.
2. I'm never listed for a minute that I didn't offer, or that I excluded.
3. An exclusion takes only the time it covers. The rest of my shift stays, in as few pieces as it can.
4. My alternate weeks come every 14 days from my starting date, across New Year's too.
5. My shifts are the same whatever span is asked for.
6. "The last Tuesday" is the last one, in long, short and leap months, and yearly dates such as the
   holidays run unbroken across New Year's.
7. A phrase that's malformed or ambiguous is never guessed at or skipped. I'm shown the spot, and
   no shifts are listed until it's mended.

## Other rules
- Names that differ only in case, invisible characters or the amount of space around their words are
  one volunteer, shown as first written. "Jo Ann" and "Joann" are two. Names of days are compared in
  the same way.
- A name can't contain `:`, `=` or `#`. If it ends in a digit, a date after it needs a space after
  the colon, or the two look like a time.
- Volunteers are listed in the order that they first appear, with "no shifts" if the span has none.
- Each wrong line gets one error, for its first mistake. Columns count characters.
- A weekday, or a count such as `first`, that's repeated in one list is refused as a likely slip.
- Days can't be given the same name twice, or be named `first` to `fifth` or `last`.
- The file is UTF-8. A control character other than a tab is refused, even in a comment, and so is a
  mark that changes the direction of text.
- Byte-order marks are ignored wherever they are, so that files can be joined.
- An `away` line is checked for the "Friday night" ambiguity against all of that volunteer's lines,
  above it and below.
