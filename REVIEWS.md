# Reviews

## 2027-01-06, of 8ca14bd

### Tried
- 3,000 generated files against a separate model, in the list, `--cover` and `--gaps`. They had every
  form of days but named ones, exclusions, time away, needs, and shifts that touch or miss by a minute,
  around New Year's and the end of February in years from 0004 to 9998. 68 were refused as "Friday
  night", and all the others agreed. 3,000 garbled copies were refused without a panic.
- By hand: odd times, dates, names and `need` lines, the calendar's ends, line endings and control
  characters, a file given twice, the output piped back in, and closed or full streams.
- Large input. A year of 200 volunteers with 415 lines each takes 0.6 s. The slowest were 5,000
  volunteers who each exclude 1,000 named dates (11 s), and 30 weekly volunteers over the widest span
  (12 s, and 1.3 GB with `--gaps`).

The cases below use `- --from 2027-01-04 --to 2027-01-10`.

### Bugs
1. **"Friday night" isn't noticed on an overnight shift that's joined from two lines.**

   ```text
   need 1: every Friday, 10pm to 6am
   Chi: every Friday, 10pm to midnight
   Chi: every Saturday, 00:00 to 6am
   Chi: away 2027-01-08 from 2am to 6am
   ```

   The last line should be refused, with exit code 1, as it is when Chi's hours are the one line
   `every Friday, 10pm to 6am`. Either way Chi has one overnight shift on Friday, and the weekdays alone
   show that the time away misses it, which README.md says is noticed. NOTES.md says that the check is
   against all of the volunteer's lines, and its rule 7 that nothing ambiguous is guessed at.

   The program removes nothing and gives no error. It lists
   `Fri 2027-01-08 22:00 to Sat 2027-01-09 06:00`, and `--gaps` prints `no gaps` and exits with 0.

2. **Trivial: `--help > /dev/full` exits with 101.** README.md gives 3 for output that couldn't be
   written, and the list, the cover and the gaps do exit with 3.

### For the owner to decide
Each of these follows the written rules, but can give a wrong rota with no warning.

- **A slip before the colon becomes a volunteer, who's counted as on.** After
  `need 1: every Friday, 6pm to 10pm`, the same hours under `Needed 2:` (the open question in NOTES.md),
  `We need 2:`, `2 needed:` or `- need 2:` give `no gaps`. And `Ana away: 2027-01-08, all day` leaves
  Ana listed, and puts a second volunteer, "Ana away", on for that day. Should a name be refused if it
  has `need`, `needed` or `away` as a word?
- **Any other night can turn off the "Friday night" check.** With `Ana: every Friday, 10pm to 6am`, the
  line `Ana: away 2027-01-08 from 2am to 6am` is refused. Add a Thursday from last year,
  `Ana: 2026-03-05, 10pm to 6am`, and it's accepted and removes nothing. So it is beside
  `Ana: every Thursday, 10pm to 6am, except Friday`, which has no time after midnight. This goes
  further than the example under "Limits" that was settled.
- **With two nights running, the check passes if it suits either.** In
  `every Friday and Saturday, 10pm to 6am, except Friday and Saturday from 2am to 3am`, Friday night
  gets its break and Saturday night doesn't.
- **`Weiß` and `Weiss` are one volunteer,** since both are `WEISS` in capitals. If they're two people,
  all their shifts are listed under the first name, and one's time away removes the other's shifts.
  README.md's "Limits" gives only names that are kept apart.
- **Settled already, and as README.md says:** `O'Neil` and `O’Neil` meet a need for two, and
  `09:00 to 05:00` is 20 hours.

## 2027-01-06, second review, of 50bcf40

The code is the same as above, and both of those bugs still show. This review looked elsewhere. It
found no wrong shift, cover or gap for a file that's read by README.md's rules.

### Tried
- Named days, which the first review's files left out. 2,500 generated files had definitions that use
  each other, in offers, exclusions, time away and needs, with names such as `the day` and `the friday`.
  24 were refused as "Friday night", and the others agreed with a separate model in all three outputs.
- Every Unicode character in five kinds of wrong line, with no panic. Every letter in a name, in
  capitals and with its accent typed either way: only Turkish `ı` makes a second volunteer, as
  README.md says.
- Files reached through links, a named pipe and `/dev/stdin`, odd file names, UTF-16 and Latin-1,
  input and output that stall for 75 s or don't block, output that's cut off by a size limit, and
  repeated or misspelled options.
- Large input. Ten years of dated lines for 200 volunteers take 3 s. A definition with 20,000 dates,
  a chain of 1,000 definitions, 10,000 needs and a line with 300,000 exclusions take under 1 s each. A
  year's `--gaps` for 20,000 daily volunteers takes 14 s.
- Phrases that a coordinator could mean another way, and doing just what each error says.

The cases below use `- --from 2027-01-04 --to 2027-01-10`.

### Bugs
1. **Minor: a mistake in one line gets a right `away` line blamed too, with advice that makes it wrong.**

   ```text
   Ana: every Friday, 10pm to 6am
   Ana: every Thursday, 10 to 6am
   Ana: away 2027-01-08 from 2am to 6am
   ```

   Only line 2 should get an error. With `10pm` there, line 3 is accepted as it stands, and ends
   Thursday's shift at 2am. README.md's errors are for lines that are wrong, and SPEC.md has them point
   to the spot.

   The program also says of line 3, `this misses the shift, whose hours after midnight are on the next
   day: name that day`. Someone who mends both lines as told gets a file that's accepted, lists Ana
   while she's away, and cuts her Friday night short.

   In the same way, if Ana's only hours have a Latin-1 `é` in their comment, her `away` line is told
   `no line above gives hours for this name`, though one does.

2. **Trivial: `except all day` is refused.** README.md allows `except HOURS`, and gives `all day` as
   hours. The program says ``expected days, such as `every Friday`, but found `all` ``. It would remove
   the whole line, so README.md may be the one to change.

### For the owner to decide
Each of these follows the written rules. All but the last can give a wrong rota with no warning.

- **`through` with overnight hours repeats them, and isn't one stretch.** Someone who's gone from
  Friday evening to Sunday morning may write `Ana: away 2027-01-08 through 2027-01-10 from 6pm to 9am`.
  That removes three nights, so she stays on Saturday from 9am to 5pm, and `--gaps` says `no gaps`. And
  `Ana: 2027-01-08 through 2027-01-09, 10pm to 6am`, which reads like one night, puts her on for two.
  Should these be refused as ambiguous?
- **`ending` or `starting` at the end of a line limits the exclusion, and not the shifts.** With
  `Ana: every Friday, 10pm to 6am, except the last Friday of each month ending 2026-12-31`, Ana is on
  for every Friday of 2027 and after. With a comma before `ending` it's refused, but the error ends
  `with no comma`, and taking the comma out gives this line.
- **A line that's commented out with anything but `#` still counts.** `// Ana: every Friday, 10pm to 6am`
  is a volunteer called "// Ana", who meets that night's need. So it is with `--` or `;`. A quoted
  `> Ana:` line beside her own counts her twice. Should a name have to begin with a letter or a digit?
  That would also refuse the first review's `- need 2:`.
- **A yearly range that's backwards within a month is nearly the whole year.**
  `every July 15 through July 12`, a likely slip for `July 21`, is 363 days. The same slip with dates
  is refused.
- **Joining files can lose a line.** If the first ends in a comment with no line ending, the second's
  first line becomes part of that comment, even if it begins with a byte-order mark. An `away` line
  that was lost in this way gave `no gaps`.
- **Time away that's really on Friday morning can be refused as "Friday night".** With
  `Ana: every Friday, 11pm to 7am`, both `Ana: away 2027-01-08 from 6am to 5pm` and a day job's
  `Ana: away every Monday through Friday from 6am to 5pm` are refused. The error's only advice is to
  name the next day, which would take an hour that she offered.
