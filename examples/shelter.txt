# Winter crew
the holidays = every December 24 through January 1

Ana: every other Friday starting 2026-12-04, 10pm to 6am, except the holidays
Ben: the last Tuesday of each month, 6pm to 9pm
Chi: every Friday, 10pm to 6am, except Saturday
Chi: away 2026-12-20 through 2027-01-10
Dev: 2027-01-09, 10pm to 6am, except 2am to 3am
