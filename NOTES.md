# Notes

## Open questions
- **Is a shift that crosses the edge of the span cut there?** The spec doesn't say. It's listed
  whole, so that it reads the same in every span. Two lists for spans that meet both show it.
- **Should excluding Friday cancel all of Friday's overnight shift?** The spec says that an
  exclusion removes only the time it covers, so the hours after midnight stay.
- **Does "the local clock" call for a time zone?** It's taken to mean the clock on the wall. No zone
  is read, so 10pm to 6am is listed as that on the nights when the clocks change, and so is a time
  that the clocks skip or repeat.

## What must always hold
1. Every minute that I offered, and didn't exclude, is in one of my shifts.
2. I'm never listed for a minute that I didn't offer, or that I excluded.
3. An exclusion takes only the time it covers. The rest of my shift stays, in as few pieces as it can.
4. My alternate weeks come every 14 days from my starting date, across New Year's too.
5. My shifts are the same whatever span is asked for.
6. "The last Tuesday" is the last one, in long, short and leap months.
7. A phrase that's malformed or ambiguous is never guessed at or skipped. I'm shown the spot, and
   no shifts are listed until it's mended.
