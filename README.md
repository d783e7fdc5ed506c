# shifts

`shifts` is a command for someone who coordinates volunteers, at a shelter for example. You write down
when each volunteer can come, in phrases such as "every Friday, 10pm to 6am", and it lists their shifts
with dates. It can also show who's on at each hour, and which hours are short of volunteers. When it
finds a phrase that's malformed or ambiguous, it shows you the spot instead of guessing.

## Listing the shifts

Put the phrases in a text file, one on each line. This one is examples/shelter.txt:

```text
# Winter crew
the holidays = every December 24 through January 1

Ana: every other Friday starting 2026-12-04, 10pm to 6am, except the holidays
Ben: the last Tuesday of each month, 6pm to 9pm
Chi: every Friday, 10pm to 6am, except Saturday
Chi: away 2026-12-20 through 2027-01-10
Dev: 2027-01-09, 10pm to 6am, except 2am to 3am
```

In this folder, run `stet build`, which writes the program to tmp/main. Then give the program the file,
and the first and last days that you want listed:

```console
$ tmp/main examples/shelter.txt --from 2026-12-14 --to 2027-01-17
Ana
  Fri 2026-12-18 22:00 to Sat 2026-12-19 06:00
  Sat 2027-01-02 00:00 to 06:00
  Fri 2027-01-15 22:00 to Sat 2027-01-16 06:00

Ben
  Tue 2026-12-29 18:00 to 21:00

Chi
  Fri 2026-12-18 22:00 to 24:00
  Fri 2027-01-15 22:00 to 24:00

Dev
  Sat 2027-01-09 22:00 to Sun 2027-01-10 02:00
  Sun 2027-01-10 03:00 to 06:00
```

Ana's night on January 1 begins at midnight, because an exclusion removes only the time that it covers.

The days from `--from` to `--to` are called the *span*. It includes both dates, which can be in the
years 0001 to 9998. A shift with any time in the span is listed whole. Times are what the local clock
shows, even on a night when it changes.

If any line is wrong, no shifts are listed. In this example, `-` in place of a file reads standard input:

```console
$ echo 'Ana: every Friday, 10 to 6am' | tmp/main - --from 2027-01-04 --to 2027-01-10
-:1:20: `10` could be morning or evening: add am or pm with no space, or write both times as 24-hour HH:MM
  Ana: every Friday, 10 to 6am
                     ^^
```

## The notation

Case doesn't matter, and `#` begins a comment. Weekdays and months can be cut to three letters.
There are four kinds of line:

| Line | Meaning |
|-|-|
| `NAME: DAYS, HOURS` | A shift begins on each of the days. Any number of `, except EXCLUSION` may follow, and they apply to this line alone. |
| `NAME: away DAYS` or `NAME: away DAYS from HOURS` | An exclusion from all of that volunteer's lines. A line above has to give them hours, which catches a misspelled name. |
| `need NUMBER: DAYS, HOURS` | Asks for that many volunteers, as "Needs" explains below. |
| `the WORD = DAYS, DAYS, ...` | Names some days, for the lines below. |

### Names

A volunteer's name begins with a letter or a digit, of any script. It can't contain `;`, which
separates names in `--cover`, or the word `need`, `needs`, `needed` or `away`. So `// Ana:`,
`We need 2:` and `Ana away:` are wrong lines, and don't put anyone on. Anything but a letter ends
a word. So `Need-Smith` is refused, while `Needham` and `Hathaway` are names. Case and invisible
characters don't matter.

### Days

| Write | For |
|-|-|
| `every day` | |
| `every Monday and Friday through Sunday` | Each week. |
| `every other Saturday and Sunday starting 2027-01-09` | The seven days from that date, not the next seven, and so on. The date has to be on the first weekday named. |
| `the last Tuesday of each month`, `the first and third Monday of each month` | `first` to `fifth`, and `last`. A month with no fifth is passed over. |
| `every July 4 and December 24 through January 1` | Each year. February 29 comes only in leap years. |
| `2027-01-08 and 2027-02-01 through 2027-02-07` | Just those dates. |
| `the holidays` | The days given that name. |

`through` includes both ends. The five repeating forms may be followed by `starting DATE`,
`ending DATE` or both, in that order. They give the first and last days on which the hours may begin.

### Hours

Write `all day`, or `TIME to TIME`, where a time is like `10pm`, `6:30am`, `22:00`, `06:30`, `noon` or
`midnight`. HH:MM with no am or pm is on the 24-hour clock. An end that's earlier than the start is on
the next day. For 24 hours, which is the most that one line can give, write `8am to 8am next day`.

### Exclusions

| Write | To remove |
|-|-|
| `except DAYS` | Those days, from midnight to midnight. Here a weekday needs no `every`. |
| `except HOURS` | Those hours, every day. |
| `except DAYS from HOURS` | Those hours, beginning on each of those days. |

An exclusion removes only the time it covers, and its days are calendar days. So from
`every Friday, 10pm to 6am`:

- `except Saturday` leaves 10pm to midnight.
- `except Friday` leaves midnight to 6am on Saturday.
- `except Saturday from 2am to 3am` leaves two shifts.
- `except 2027-01-08 from 10pm to 6am` removes that whole night.

### Needs

`need 2: every Friday, 6pm to 8am` asks for two volunteers, and may stand anywhere in the file. After
the colon it's read as a volunteer's hours are, with named days and `except`, but never `away`. Where
needs overlap, the largest applies, and they aren't added. Elsewhere the need is 0. The list of shifts
leaves needs out.

The number is in digits, from 1 to 999. Any other name that begins with `need` or `needs`, with no
letter straight after, is a wrong line. So a slip such as `need two:`, `need2:` or `need-2:` doesn't
become a volunteer. `Needham` is still a name.

### What's refused as ambiguous

| This | Could mean |
|-|-|
| `10`, `6:30`, `10:30 to 11pm` | Morning or evening. |
| `10:30 to midnight`, `noon to 10:30` | Morning or evening. Such hours are accepted if they come to 12 or fewer, as `09:00 to noon` does, or say `next day`. |
| `12am`, `12pm` | Noon or midnight. |
| `midnight to 6am` | Either end of the day. Write `00:00 to 6am`, on the day that it begins. |
| `8am to 8am` | No time, or 24 hours. |
| `Friday` (unless it's after `except`), `December 24` | Once, or every time. |
| `every other Friday`, with no `starting` | Either set of weeks. |
| `every second Friday` | Alternate weeks, or a day of the month. |
| `Monday through Monday`, `May 1 through May 1` | One day, or all of them. |
| `1/8/2027` | January or August. |
| `away` or `except` with both `through` and hours that go past midnight, as in `away 2027-01-08 through 2027-01-10 from 6pm to 9am` | Each night, or one stretch. For each night, use `and` or named days. For one stretch, exclude the first evening, the whole days and the last morning separately. |
| An `except` whose last words are `starting DATE` or `ending DATE`, other than the `starting` that `every other` requires | A limit on the line, or on the exclusion. To limit the line, put it after the line's own days. To limit the exclusion, use named days. It's accepted in time away, and before `from HOURS`. |
| `except Friday from 2am to 3am`, on Friday's overnight shift | Friday morning, or "Friday night". This is noticed when the weekdays alone show that the exclusion misses the shift. Otherwise the calendar day is used. |

Time away is checked for "Friday night" against all of that volunteer's hours, above it and below,
laid out by weekdays alone and without exclusions. Each line counts by itself. Shifts that touch or
overlap, such as `every Friday, 10pm to midnight` and `every Saturday, 00:00 to 6am`, also count as one
shift if their run, which the next section explains, is 24 hours or less. That check waits while any
line of their hours is wrong, even for a bad character in its comment, since the time away may be meant
for those hours. All other mistakes are still shown.

## Back-to-back and overlapping shifts

Two of a volunteer's shifts belong to the same *run* if they overlap, or if one ends at the minute
that the other begins, midnight included. A run can have any number of shifts, from one line or
several. So if Ana agrees to stay late one night,

```text
Ana: every Wednesday, 6pm to 10pm
Ana: 2027-01-06, 10pm to 1am
```

her list shows one shift:

```text
Ana
  Wed 2027-01-06 18:00 to Thu 2027-01-07 01:00
```

- A run of 24 hours or less is listed as one shift, from its earliest start to its latest end.
- A longer run is listed shift by shift, with none of it joined, and identical shifts once.
- Exclusions and time away are taken out first. A break of even a minute keeps shifts apart.
- Shifts outside the span count toward their run. So Ana's shift is listed as above even in a span
  that begins on the Thursday, and a long run stays unjoined however little of it is in the span.
- Different volunteers' shifts are never joined. Joining makes no difference to `--cover` or
  `--gaps`.

## Who's on: `--cover`

`--cover` prints, instead of the list, all the time in the span when anyone is needed or on a shift.
Given examples/friday.txt,

```text
need 2: every Friday, 6pm to 8am
Ana: every Friday, 10pm to 6am
Ben: every Friday, 5pm to 2am
```

it prints:

```console
$ tmp/main examples/friday.txt --from 2027-01-08 --to 2027-01-09 --cover
Fri 2027-01-08 17:00 to 18:00  need 0, have 1: Ben
Fri 2027-01-08 18:00 to 22:00  need 2, have 1, short 1: Ben
Fri 2027-01-08 22:00 to Sat 2027-01-09 02:00  need 2, have 2: Ana; Ben
Sat 2027-01-09 02:00 to 06:00  need 2, have 1, short 1: Ana
Sat 2027-01-09 06:00 to 08:00  need 2, have 0, short 2
```

A line lasts until the need or the people change, even for days. Names are shown and ordered as in the
list, and a volunteer whose shifts overlap counts once. Unlike shifts, lines are cut at the span's
edges, and shifts and needs that began before the span count within it. With nothing to show, it
prints `nothing needed or offered`. Being short doesn't change the exit code.

## What's short: `--gaps`

`--gaps` prints just the time that has too few volunteers, without names:

```console
$ tmp/main examples/friday.txt --from 2027-01-08 --to 2027-01-09 --gaps
Fri 2027-01-08 18:00 to 22:00  need 2, have 1, short 1
Sat 2027-01-09 02:00 to 06:00  need 2, have 1, short 1
Sat 2027-01-09 06:00 to 08:00  need 2, have 0, short 2
volunteer time short: 12h 00m
```

A line lasts until `need` or `have` changes, so a handover doesn't split it. The total adds up each
gap's length on the wall clock times the number short. It then exits with 4, so that a script can
raise the alarm. If nothing is short, it prints only `no gaps` and exits with 0.

That would mislead if the file had no `need` line, so then it prints nothing, says so on standard
error and exits with 2. Giving both `--cover` and `--gaps` is a wrong command line.

## Exit codes

The program exits with 0 unless one of these applies.

| Exit code | When |
|-|-|
| 1 | A phrase is wrong. Nothing but the mistakes is printed, with any option. |
| 2 | The command line is wrong, the file can't be read, or `--gaps` finds no `need` line. |
| 3 | The output couldn't be written. |
| 4 | `--gaps` found time that's short. |

## Limits

- The list doesn't cut a shift at the span's edge, so the lists for two spans that meet both show a
  shift that crosses between them.
- Exclusions go by calendar days. Excluding Friday leaves the hours after midnight of Friday's
  overnight shift.
- Hours that are accepted with a range of days repeat on each day. So
  `2027-01-08 through 2027-01-09, 10pm to 6am` offers two nights, and
  `away 2027-01-08 through 2027-01-10 from 9am to 5pm` leaves the nights between those days.
- There's no time zone. 10pm to 6am is eight hours even on a night when the clocks change, and a time
  that they skip or repeat is treated like any other.
- "Friday night" is noticed by weekdays, and not by dates. In
  `every December 24, 10pm to 6am, except every December 24 from 2am to 3am`, the exclusion removes
  nothing and gets no error.
- An `except` is checked for "Friday night" against its own line alone, and never against a run. Beside
  `every Saturday, 00:00 to 6am`, the line `every Friday, 10pm to midnight, except Friday from 2am to 3am`
  is accepted, and its exclusion removes nothing.
- Any other hours that an exclusion may meet, by weekdays, turn that check off. Beside
  `every Friday, 10pm to 6am`, the line `away 2027-01-08 from 2am to 6am` is refused. If that volunteer
  also offers a Thursday night, even a single one last year, it's accepted and leaves Friday night alone.
- That check can refuse time away that really is on Friday morning, such as
  `away 2027-01-08 from 6am to 5pm` beside `every Friday, 11pm to 7am`. It would remove nothing, so
  leave the line out.
- `except all day` is refused.
- `every July 15 through July 12` is nearly a year, since a yearly range lasts until its last date next
  comes.
- `10:00 to 02:00` is on the 24-hour clock, so it's 16 hours. For four, write `10am to 2pm`.
- Any slip in a name that "Names" doesn't rule out makes a volunteer, who's counted as on. So do
  `Ana off: 2027-01-08, all day`, `Wanted 2:`, and hours under `Anna:` that were meant for Ana.
- `O'Neil` and `O’Neil` are two volunteers, and so are Turkish `Işık` and `IŞIK`. One's time away
  doesn't apply to the other.
- `Weiß` and `Weiss` are one volunteer, since both are `WEISS` in capitals.
- Joining two files loses a line if the first ends in a comment with no line ending. The second's first
  line becomes part of that comment.
- Exit code 3 covers the list, the cover and the gaps, and not `--help`.

## What's proved, and what's tested

`stet prove` checks the proofs, which cover every input. `stet test --scripts` runs the tests.

**The shifts are proved right, once the phrases have been read.** Every minute of the span that a
volunteer offered, and that isn't excluded or away, is in one of their shifts, and no shift has a
minute that wasn't offered, or is excluded or away. Shifts are split only where time was taken out,
and are joined as described above. They're in order, with no repeats, and the span only chooses among
them. Alternate weeks repeat every 14 days from their starting date. Days such as a month's last
Tuesday, and yearly ranges across New Year's, are the right ones, and never come before their first
date or after their last.

**So are the cover and the gaps.** The cover gives each minute of the span its largest need and just
the volunteers whom the list has on then, once each. Each minute that's short is in exactly one gap,
with the right numbers, and no other minute is in any. A minute's answer is the same in every span that
has it.

**It's proved that what's read is kept.** Every line that isn't blank or a comment is read or refused,
and the file is rejected just when a line is refused. The hours, exclusions, time away and needs that
are read all reach the schedule, with hours and time away under the name found on their line.

**Three exit codes are proved.** A rejected file gives exit code 1, and no list, cover or gaps. If
printing one of those reports a failure, the code is 3. For an accepted file, it's 4 just when gaps
were found and printed.

**Reading and printing rightly are only tested.** That covers finding a line's name and words, what
they mean, which names are the same, and which lines are refused and where the error points. It also
covers the printed text: that every volunteer, shift, line of cover and gap is shown, with the right
total of time short. The tests use examples, and compare the list, the cover and the gaps of generated
files, dated from December 2027 to March 2028, with a slow model's. Scripts try the built program on
the widest span, large files and a full disk.

The proofs trust Stet's own calendar and its splitting of text into lines. They don't rule out a
crash, since indexes and arithmetic that aren't proved safe are checked as the program runs.
