# Notes

## Open questions about the spec
None.

## Rules that must always hold
1. **Versions.** A credential never has more than two valid versions, and its newest is always one
   of them.
2. **Retirement.** The old version is retired at the deadline at the latest, and never comes back,
   even after a crash.
   - It's retired sooner only when every known client has moved to the new one and settled, or been
     written off. So that's never within a client's settling time of its last recorded use of an
     older version, unless I've written that client off.
   - It isn't retired early for 60 seconds after the service starts, if a client that isn't written
     off has a settling time above 0.
   - Once it may be retired, it is within a second. While every settling time is 0, that's in the
     same change as the last move or write-off.
3. **Slips.** A client that slips back counts as unmoved, in whatever order the reports arrive.
4. **Reports.** While the service has disk and memory to spare, a valid report is taken, however
   full my quotas are and however many reports came before it or overlap it. Each of its uses is
   recorded, unless its client is new and would exceed a quota, and then `turned_away` names that
   client. No quota is ever exceeded. When memory is short, taking reports comes before remembering
   their idempotency keys.
5. **Saving.** A report or a change that was acknowledged is never lost.
6. **Sweeps.** A sweep never forgets a client that has a recorded use at or after `silent_since`, or
   whose name lacks the prefix. It happens whole or not at all, even in a crash, and `forgotten`
   names exactly the clients that it forgot. A preview changes nothing.
7. **Working days.** A client that's used every working day stays daily as its history grows. That
   holds for any that has been used on each day of its working week for the last 14 days, always
   within the same 13 hours of the day. Daily means that `every_seconds` is within 12 hours of a
   day.
8. **Extra runs.** One extra run doesn't change a steady client's period, or take its prediction off
   its schedule. A client is steady if it has kept to one date in the month, or one fixed interval,
   for at least its last six scheduled runs.
9. **Promises.** Unless it's steady, a client is promised before the deadline only if the longest
   gap between its last six runs, counted from its latest, ends before then. One that rests on
   weekends isn't steady.
10. **Predictions only inform.** A prediction never retires a version, or delays that.
11. **Owners.** Only I can rotate my credential, write off or sweep its clients or set its settling
    times, and no other owner can see it.
12. **Joining.** While `JOIN_CODE` is set, nobody joins without it. The code is never saved, logged
    or sent back.

## Other rules
- A write-off holds even if that client uses the old version again.
- Once its rotation is over, a written-off client that's on the new version is `moved`, even if it
  hadn't settled.
- A `client` of null in `PUT /credentials/:id/settling` is the same as none, and sets the
  credential's time.
- Waits and the minute after a start go by the server's clock. Setting it back makes them longer,
  and setting it forward makes them shorter.
- In the minute after a start, an owner may still delete a credential whose clients have moved.
- A client that was written off, and has since settled, doesn't count in that minute, though it's
  shown as `moved`.
- A rotation can't be canceled. To finish sooner, the owner writes off the stragglers.
- A deadline may be any time ahead, up to the end of the year 9999 in UTC.
- Uses are ordered by the gateways' clocks, which are trusted with no margin. So a slip can be
  missed if two of them differ by more than the time since the move. At a tie, or if the server's
  clock has been set back since a client's latest use, the older version wins.
- A use that's dated ahead counts from its arrival, but keeps its date too. A client has
  moved only if its last use is of the new version both ways: as counted, and as dated. So a
  recorded slip is undone only if a use with a later date is on record too, and that use may have
  arrived first. Within one report, the dates alone give the order.
- A use that's over five minutes ahead, is before 1970 or names a version that hasn't been issued is
  refused.
- A use of a retired version is recorded, and makes its client a straggler. It doesn't revive that
  version.
- A client stays known until its owner forgets it, by name or in a sweep, however long it has been
  silent.
- If the server's clock has been set back, a client's `last_used_at` can be earlier than another use
  that's on record. A sweep then goes by the later one.
- A preview ignores its `idempotency-key`. So a repeat is worked out afresh, and the real sweep may
  have the same key.
- A sweep's `prefix` or `preview` of null gets 400, so that a script's unset value can't widen it.
- Names are compared exactly, and have 1 to 200 bytes. Two credentials may have the same name.
- A steady client's run is on its date in UTC, or for a fixed interval, within a tenth of it and at
  most 20 hours. So a job on the 1st and the 16th isn't steady, and nor is one on the month's first
  working day.
- A weekend doesn't count toward a promise once it's no longer among the last six runs. So a job
  that runs from Monday to Saturday is still promised for Sunday, and an hourly one that stops on
  Friday night is promised for the next hour.
- A working week has four to six days, which needn't be in a row. If they're longer than 13 hours,
  its nights have to last at least six, and be clearly longer than any pause in its days. A client
  with no such nights has the rhythm of its calls.
- A client whose working days begin at varying hours is expected a day after its latest began.
- `missed_runs` counts only scheduled runs. An extra run that starts more than a tenth of the period
  from a scheduled start is never taken for that run.
- A weekend counts as missed runs. So a client that rests for three days, or runs round the clock on
  weekdays, has no prediction for part of its weekend.
- A client rests on weekends if its last two silences of 30 hours to four days ended a week apart,
  and it hasn't run for a whole week since. So does one that meets rule 7 with the same day off in
  both weeks, unless its runs are evenly a day and a half apart.
- A run that comes after a missed one is late and not extra, so its client isn't steady.
- If it's unclear whether some uses are one run or several, the longest gap is whichever ends later.
  Each use may be a run. Close ones may be one run if their pauses are at most a quarter of the
  longest silence between such runs. A working week is never one run, and nor is a stretch of use
  that has lasted over 14 days and over three times as long as the earlier runs.
- To be steady, a client has to be so with its runs split at each pause of over 20 hours, and at
  each that's over both an hour and twice its usual run. So a job that takes four nights isn't
  steady even on fixed dates, and nor is one that was retried twice, hours apart.
- A steady client's latest run counts as a new, faster rhythm once it's over three times as long as
  its usual run, and has either lasted half the period, or lasted an hour and is still going on.
- Ten minutes after logging in, an owner has to send `password` to make a gateway's key.
- An owner's write that repeats a remembered `idempotency-key` isn't done again, and gets its first
  reply. `POST /gateways` gets 409 `already_done` instead, since its reply is a secret.
