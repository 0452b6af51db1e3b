# Reviews

Both reviews' bugs have since been fixed, as have the second's limit on keys and short join codes.
The other gaps stay, as limits that README.md or NOTES.md gives.

## 2027-01-07, of 1493c71

Three bugs, each seen on the built program. Times are in UTC, and the predictions were asked for at
about 08:25 on that day, so move their dates to repeat them.

### 1. Two large reports at once can get one refused, and its slip is lost
**Input.** A credential has `web` and 7,000 runners, named `ci-runner-` and a number of 30 digits. A
rotation is under way, and all but one runner have moved. Two reports are sent at the same time,
each with 999 new runners on version 2. The second also has a use of version 1 by `web`. Then the
last runner moves.

**The right answer.** Both get 200, `web` is unmoved, and the versions stay `[1,2]`. Each report is
within README.md's 1,000 uses and 1 MiB, and rule 11 says that a known client's use in a valid report
is recorded.

**What it did.** In four tries of four, one report got 422 `over_cpu` after a second, and saved
nothing. In three it was the one with the slip, and the last move then gave `[2]` while `web` was on
version 1. A gateway is told of the refusal, but may well not retry a 4xx.

More simply, send a new credential eight reports of 1,000 new clients with 40-byte names. One at a
time, all get 200 within 0.4 s. Two at a time, they take over 3 s, and two or three get 422. Reports
of known clients weren't affected.

### 2. A monthly job that's rerun twice is promised before a deadline that it will miss
**Input.** One use at 02:00 on the 5th of each month from 2026-07 to 2027-01, and then at 02:00 on
01-06 and 01-07. The deadline is 01-21.

**The right answer.** `expected_before_deadline` is null or false. With two extra runs it isn't
steady, and the longest gap between its last six runs is 31 days, which ends in February (rule 13).
Taking the last three uses for one run gives February too.

**What it did.** It gave true, with `every_seconds` 86400 and `next_expected_at` 01-08. So the owner
is told that the monthly job needs no chasing. With one rerun it rightly gives false.

These also give true where rule 13 doesn't allow it. Their uses are at 02:00 unless a time is given:
- 2026-12-05, 2027-01-05, 01-06 and 01-07, with the same deadline.
- The 7th of each month from 2026-07 to 2027-01, with retries on 01-07 at 05:00 and 08:00, and the
  same deadline.
- 2026-11-04, 12-02, 12-30 and 2027-01-06, with a deadline of 02-01. The longest gap ends on 02-03,
  and NOTES.md takes the later end if it's unclear whether uses are one run or two.

### 3. A client that's used once each day from Monday to Thursday isn't always daily
**Input.** Uses on 2026-12-23 at 11:00, 12-24 at 10:00, 12-28 and 12-29 at 17:00, 12-30 at 14:00,
12-31 at 11:00, 2027-01-04 at 14:00, and 01-05 and 01-06 at 17:00. The deadline is 01-09.

**The right answer.** It's daily, and next expected on Thursday 01-07. It has missed no working day,
and NOTES.md says that a working week has four to six days (rule 7).

**What it did.** It gave `every_seconds` 453600, which is over five days, with `next_expected_at`
Sunday 01-10 at 23:00, and `expected_before_deadline` false.

Of 1,500 such clients with an hour drawn from 09:00 to 17:00 each day, and 2 to 26 weeks of history,
67 were over 12 hours from daily. From 07:00 to 20:00, 193 were, and 44 of those had 26 weeks. None
was with a week of five or six days.

### For the owner to decide
README.md or NOTES.md gives each of these gaps. I tried them, and each could hurt a user.
- **Dead runners can crowd a real client out of a rotation.** With 10,000 silent runners and a
  rotation under way, a sweep gave `[]`, and `web` was turned away. They can only be written off one
  at a time. Once the runners had moved, the old version was retired while `web` was on it. Should a
  sweep be able to write them off, and should turning a client away hold the rotation open?
- **A gateway's wrong clock hides a slip.** A slip through one that's 5 s slow, just after a move, was
  ignored, and the old version was retired. So was a slip after a move that was dated 4 minutes
  ahead, once that move was sent again with no key. Should there be a margin?
- **A full disk loses a slip.** It got 507 two minutes before its client settled, and the old version
  was retired within 30 s of there being room. Should gateways get their minute then too?
- **A sweep with no prefix took a monthly job,** and the next rotation ended without it. Should a
  sweep spare a client whose next run isn't due yet?
- **A sweep in the minute after a start can retire the old version at once,** if it takes the last
  client that has a settling time. A gateway may still have that client's slip to report.
- **With a full disk at the deadline,** setting the clock back made the old version valid again.
- **A six-day job, or an hourly one on weekdays, is promised for its day off.**
- **Without `JOIN_CODE`, strangers can fill the memory.** Under a limit of 128 MB, 267,000 clients did
  it in 16 s, and their next report got 507. Another owner's slip was still recorded, but the repeat
  of a sweep got 409 `already_done` in place of its names.

### Also tried, with no bug found
- The routes for credentials, clients and keys, as a stranger, another owner and each one's gateway.
- Names and prefixes with spaces, NUL, line breaks, `+`, `%`, emoji and 200 bytes. Times with
  offsets, nanoseconds and a leap second. Misspelled, repeated and null fields in a sweep.
- Three sweeps of 10,000 clients at once under one key, a repeat after a kill, and settling across a
  kill.
- 8,000 odd histories, with gaps from a microsecond to ten years, which were all listed. 3,343 steady
  jobs, from hourly to quarterly, which all kept their schedules after one extra run.

The full disk, the clock and the sweep after a start were tried in simulated scenes.

## 2027-01-07, of 9b019bd

A second review of the same code, which looked where the first didn't. It found one more bug, seen
on the built program at about 08:50 UTC, so move its dates to repeat it.

### 1. A monthly job that takes several days is called daily, and promised before a deadline that it will miss
This is like bug 2 above, but needs no rerun. The job only keeps to its usual schedule.

**Input.** A job runs at 02:00 on four nights from each month's first Monday: 2026-11-02 to 11-05,
12-07 to 12-10, and 2027-01-04 to 01-07. The deadline is 01-21.

**The right answer.** `expected_before_deadline` is null or false, since the job next runs on 02-01.
It isn't steady, so rule 13 applies. If each night is a run, the longest gap in the last six is 25
days, and ends on 02-01. If each week's four nights are one run, it's 35 days, and ends on 02-08.

**What it did.** It gave true, with `every_seconds` 86400 and `next_expected_at` 01-08. It's still
true 74 hours after the last use, and then there's no prediction for about a day. So an owner who
starts a rotation in those three days is told that the job needs no chasing. A year of history gives
the same. On fixed dates, the 4th to the 7th, it rightly gives false.

These also give true where rule 13 doesn't allow it, with the same deadline:
- A use on each hour from 09:00 to 17:00, on three days from each month's first Monday, for a year.
- Uses at 01:00, 02:00 and 03:00 on each first Thursday of 2026, and then on each hour from 01:00 to
  06:00 on 2027-01-07. It was called hourly. If that last run ends at 05:00, it rightly gives false.

### For the owner to decide
- **A gateway that gives each report an `idempotency-key`, as README.md tells it to, is shut out after
  100,000 reports in a day.** That's under 1.2 a second, for all who share its key. I sent that many
  to one credential, and then a slip by `web` to another. It got 429 `too_many` with a `retry-after`
  of 86,370 s, also after a restart. The last straggler then moved through a second gateway, and the
  versions became `[2]` while `web` was on version 1. A report with no `idempotency-key` was still
  taken. It's the server library's default limit on a caller, so I don't count it as a bug, but
  neither README.md nor NOTES.md gives it, and rule 11 reads as if there were none. Should it be
  raised, or should gateways be told what to do at it?
- **A short `JOIN_CODE` is soon guessed,** as README.md warns. A stranger found one of five digits in
  12 s, after 48,213 wrong guesses, and joined. The service starts even with a code of one character.
  Should it refuse a short one?
- **A repeat of `POST /gateways` under its `idempotency-key` gets 409 `already_done`,** where NOTES.md
  promises the first reply. If that reply was lost, the owner has to revoke the key and make another.
  That looks right for a secret. Should NOTES.md say so?

### Also tried, with no bug found
- `JOIN_CODE` with spaces, `+`, `%` and accents, in JSON and in a form. Codes that are nearly right,
  aren't text, are in the query or are left out of a repeat. Logging out, and the quotas on keys and
  credentials.
- Data saved in mid-rotation by b8e30e8 and by 6bf9d9e, and then settled and swept. A report was
  repeated across the upgrade. Each earlier build then refused the data, and left it whole.
- The data folder opened twice, reached through a link and replaced while in use, and each of its
  files cut short or removed. Damage stops the start or loses nothing, unless it's in the journal's
  last write after a kill. That write is then dropped with a line in the log, even if it's a
  retirement.
- An owner with 100,000 clients. Four sweeps or deletions of 10,000 at once, and each among other
  reports. Twelve lists of 10,000 full histories at once. 990 rotations that were due at the same
  moment after a kill, which all ended within 0.2 s.
- 4,000 histories with gaps from a nanosecond to 57 years, which were all listed. 888 changes of
  schedule, 230 jobs that missed a run, and busy runs reported in any order, which were all right.
- Yearly and quarterly jobs, and 2,240 monthly ones in seven time zones, of which 48 were over two
  hours off. Those that I read were a day early, and on no one date in UTC.
- 3,120 clients with working weeks of four to six days and many calls. Two weren't daily, both with
  random calls over 16-hour days, which I take for bug 3 above.
- Steady jobs with long runs, with and without an extra one. They lost their period only where a run
  was two or three uses that were a sixth of the period or more apart, which may fairly be separate
  runs.
