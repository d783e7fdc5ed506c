# Reviews

## 2027-01-06, of 8ca14bd

### Tried
- 3,000 generated files against a separate model, in the list, `--cover` and `--gaps`. They had every
  form of days but named ones, exclusions, time away, needs, and shifts that touch or miss by a minute,
  around New Year's and the end of February in years from 0004 to 9998. 68 were refused as "Friday
  night", and all the others agreed. 3,000 garbled copies were refused without a panic.
- By hand: odd times, dates, names and `need` lines, the calendar's ends, line endings and control
  characters, a file given twice, the output piped back in, and closed or full streams.
- Large input. A year of 200 volunteers with 415 lines each takes 0.6 s. The slowest were 5,000
  volunteers who each exclude 1,000 named dates (11 s), and 30 weekly volunteers over the widest span
  (12 s, and 1.3 GB with `--gaps`).

The cases below use `- --from 2027-01-04 --to 2027-01-10`.

### Bugs
1. **"Friday night" isn't noticed on an overnight shift that's joined from two lines.**

   ```text
   need 1: every Friday, 10pm to 6am
   Chi: every Friday, 10pm to midnight
   Chi: every Saturday, 00:00 to 6am
   Chi: away 2027-01-08 from 2am to 6am
   ```

   The last line should be refused, with exit code 1, as it is when Chi's hours are the one line
   `every Friday, 10pm to 6am`. Either way Chi has one overnight shift on Friday, and the weekdays alone
   show that the time away misses it, which README.md says is noticed. NOTES.md says that the check is
   against all of the volunteer's lines, and its rule 7 that nothing ambiguous is guessed at.

   The program removes nothing and gives no error. It lists
   `Fri 2027-01-08 22:00 to Sat 2027-01-09 06:00`, and `--gaps` prints `no gaps` and exits with 0.

2. **Trivial: `--help > /dev/full` exits with 101.** README.md gives 3 for output that couldn't be
   written, and the list, the cover and the gaps do exit with 3.

### For the owner to decide
Each of these follows the written rules, but can give a wrong rota with no warning.

- **A slip before the colon becomes a volunteer, who's counted as on.** After
  `need 1: every Friday, 6pm to 10pm`, the same hours under `Needed 2:` (the open question in NOTES.md),
  `We need 2:`, `2 needed:` or `- need 2:` give `no gaps`. And `Ana away: 2027-01-08, all day` leaves
  Ana listed, and puts a second volunteer, "Ana away", on for that day. Should a name be refused if it
  has `need`, `needed` or `away` as a word?
- **Any other night can turn off the "Friday night" check.** With `Ana: every Friday, 10pm to 6am`, the
  line `Ana: away 2027-01-08 from 2am to 6am` is refused. Add a Thursday from last year,
  `Ana: 2026-03-05, 10pm to 6am`, and it's accepted and removes nothing. So it is beside
  `Ana: every Thursday, 10pm to 6am, except Friday`, which has no time after midnight. This goes
  further than the example under "Limits" that was settled.
- **With two nights running, the check passes if it suits either.** In
  `every Friday and Saturday, 10pm to 6am, except Friday and Saturday from 2am to 3am`, Friday night
  gets its break and Saturday night doesn't.
- **`Weiß` and `Weiss` are one volunteer,** since both are `WEISS` in capitals. If they're two people,
  all their shifts are listed under the first name, and one's time away removes the other's shifts.
  README.md's "Limits" gives only names that are kept apart.
- **Settled already, and as README.md says:** `O'Neil` and `O’Neil` meet a need for two, and
  `09:00 to 05:00` is 20 hours.
