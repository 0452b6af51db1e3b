# Notes

## Open questions about the spec
- **May an owner forget a moved client, or delete its credential, in the minute after a start?**
  Taken as yes, since only stragglers stop those. So forgetting the last client that has a settling
  time can retire the old version at once, though a gateway may still have a slip to report.
- **Does a client that was written off, and has since settled, count in that minute?** Taken as no,
  though it's shown as `moved`. Its write-off lasts, so no slip of its could hold the rotation open.
- **Should gateways also get a minute after a full disk has refused their reports?** Taken as no,
  since only a start gives one. So once there's room, the job may retire the old version before a
  refused slip is sent again. A restart avoids that, if room is made while the service is down.

## Rules that must always hold
1. A credential never has more than two valid versions, and its newest is always one of them.
2. Before the deadline, the old version is retired only when every known client has moved to the
   new one and settled, or been written off.
3. A client that slips back counts as unmoved, in whatever order the reports arrive.
4. The old version is retired within a second of when all have moved and settled, unless rule 17 holds
   it, and at the deadline at the latest. Once retired, it never comes back.
5. Only I can rotate my credential, write off its clients or set its settling times, and no other
   owner can see it.
6. A report or a change that was acknowledged is never lost.
7. A client that's used every working day stays daily as its history grows.
8. One extra run doesn't change a steady client's period, or take its prediction off its schedule.
   A client is steady if it has kept to one date in the month, or one fixed interval, for at least
   its last six scheduled runs.
9. A prediction never retires a version, or delays that.
10. While `JOIN_CODE` is set, nobody joins without it. The code is never saved, logged or sent back.
11. A known client's use in a valid report is recorded, however full my quotas are.
12. No quota is ever exceeded, and each use in an acknowledged report is either recorded or has its
    client named in `turned_away`.
13. Unless it's steady, a client is promised before the deadline only if the longest gap between its
    last six runs, counted from its latest, ends before then. One that rests on weekends isn't steady.
14. Before the deadline, the old version is never retired within a client's settling time of its last
    recorded use of an older version, unless I've written it off.
15. Settling never keeps a version valid past the deadline, or brings a retired one back, even after
    a crash.
16. While every settling time is 0, the old version is retired in the same change as the last move or
    write-off, even just after a start.
17. For 60 seconds after the service starts, it retires nothing early on a credential where a client
    that isn't written off has a settling time above 0.

## Other rules
- The service holds no secrets. It numbers a credential's versions and says which are valid.
  Gateways hold the values, and enforce its answer.
- With no known client, not "all" have moved. The rotation waits for a first client or for its
  deadline, since silence more likely means that the gateways haven't reported yet.
- A write-off lasts for one rotation, even if that client uses the old version again.
- Once its rotation is over, a written-off client that's on the new version is `moved`, even if it
  hadn't settled.
- A `client` of null in `PUT /credentials/:id/settling` is the same as none, and sets the credential's
  time.
- Waits and the minute after a start go by the server's clock. Setting it back makes them longer,
  and setting it forward makes them shorter. A move never starts a wait before the client's last
  use.
- A deadline can't be moved, and a rotation can't be canceled. To finish sooner, the owner writes
  off the stragglers.
- A deadline may be any time ahead, up to the end of the year 9999 in UTC.
- Uses are ordered by the gateways' clocks, which are trusted with no margin. So a slip can be missed
  if two of them differ by more than the time since the move. At a tie, or if the server's clock has
  been set back since a client's latest use, the older version wins.
- A use that's dated up to five minutes ahead counts as now, and keeps its date too. A client has
  moved only if its last use is of the new version both ways: as counted, and as dated. So after a
  slip that's dated ahead, only a use with a later date moves it. Within one report, the dates alone
  give the order.
- If a use that was dated ahead is sent again without its `idempotency-key`, it counts from its new
  arrival, as it would have if it had come late.
- A use that's further ahead, is before 1970 or names a version that hasn't been issued is refused.
- A use of a retired version is recorded, and makes its client a straggler. It doesn't revive that
  version.
- A client that's first seen during a rotation counts like any other.
- A client stays known until its owner forgets it, however long it has been silent.
- Names are compared exactly, and have 1 to 200 bytes. Two credentials may have the same name.
- A steady client's run is on its date in UTC, or for a fixed interval, within a tenth of it and at
  most 20 hours. So a job on the 1st and the 16th isn't steady, and nor is one on the month's first
  working day.
- A weekend doesn't count toward a promise once it's no longer among the last six runs. So a job that
  runs from Monday to Saturday is still promised for Sunday, and an hourly one that stops on Friday
  night is promised for the next hour.
- A working week has four to six days. Its nights last at least six hours, and are clearly longer
  than any pause in its days. A client with no such nights has the rhythm of its calls.
- `missed_runs` counts only scheduled runs. An extra run that starts more than a tenth of the period
  from a scheduled start is never taken for that run.
- A weekend counts as missed runs. So a client that rests for three days, or runs round the clock on
  weekdays, has no prediction for part of its weekend.
- A client rests on weekends if its last two silences of 30 hours to four days ended a week apart,
  and it hasn't run for a whole week since.
- A run that comes after a missed one is late and not extra, so its client isn't steady.
- If it's unclear whether some uses are one run or two, the longest gap is whichever ends later.
- A steady client's latest run counts as a new, faster rhythm once it's over three times as long as
  its usual run, and has either lasted half the period, or lasted an hour and is still going on.
- Ten minutes after logging in, an owner has to send `password` to make a gateway's key.
- A write that repeats an `idempotency-key` within a day isn't done again. A report then gets the
  versions that are valid now, and any other write gets its first reply.
