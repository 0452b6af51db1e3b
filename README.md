# Secret Rotation Overlaps

Changing a shared password or key tends to break the monthly job that everyone forgot. This HTTP
service prevents that, by keeping the old version valid until the slow, occasional clients have
switched. It learns how often each client appears, tells you whom you're still waiting for, and
retires the old version once they have all switched, or at a hard deadline.

The service holds no secret values. It only numbers the versions, and says which are valid. SPEC.md
is the owner's brief, and NOTES.md has the rules that must always hold and the finer points.

## Terms

- A **credential** is a shared secret, such as a database's password. Its **owner** has an account
  here, and its **clients** are the programs that use it.
- A **gateway** is your own software, such as a proxy, that holds the real values and checks what
  clients present. It asks the service which versions are valid, and enforces the answer.
- A **use** says that a client used a version at some time. Gateways send uses in **reports**, and a
  client is **known** from its first recorded use.
- A **rotation** makes a new version valid beside the old one. It ends when the old version is
  **retired**, which is at the rotation's **deadline** at the latest.
- A client has **moved** when its last use is of the new version. A **slip** is a use of an older
  version by a client that had moved, and makes it **unmoved** again.
- A **settling time** is optional. It's how long a client has to stay off the old version before it
  counts as moved. During that **wait** the client is **settling**, and afterwards it has
  **settled**.
- A **straggler** is a client that's unmoved or settling, so the rotation waits for it. To **write
  off** a straggler is to stop waiting for it in this rotation.
- To **forget** a client is to remove it altogether, and a **sweep** forgets many at once.
- A use is **dated ahead** if its gateway's clock is fast, so that its date is later than its
  arrival. Up to five minutes is allowed, and such a use counts from its arrival.

## Running it

    stet build
    tmp/main

These environment variables configure it:

| Variable | What it sets |
|-|-|
| `HOST`, `PORT` | Where it listens, which is 127.0.0.1:8080 by default |
| `DATA` | The folder that it saves in, which is data/ by default |
| `HOSTS` | The names that it's called by |
| `STET_MEMORY` | Its **memory limit**, such as `2G`. The default is the container's limit, or else all of the machine's memory |
| `JOIN_CODE` | The code that a new owner has to send |

Anyone may join unless you set `JOIN_CODE`. Choose a long, random one, since wrong guesses aren't
limited. If it's set but empty, or has under 12 bytes, the service says so and doesn't start.

## A rotation, step by step

Run these steps in another shell, in order, against a service that has no data yet. They need bash,
python3, GNU `date` and curl 7.82 or later.

First sign up, make a key for your gateway, and register a credential. It starts at version 1.

```sh
api=http://127.0.0.1:8080
field() { python3 -c "import json, sys; print(json.load(sys.stdin)['$1'])"; }
at() { date -u -d "$1" +%FT%TZ; }

owner="Authorization: Bearer $(curl -s $api/join --json '{"name":"ann","password":"a long password"}' | field token)"
gateway="Authorization: Bearer $(curl -s $api/gateways -H "$owner" --json '{"label":"edge"}' | field key)"
db=$api/credentials/$(curl -s $api/credentials -H "$owner" --json '{"name":"billing-db"}' | field id)
```

Your gateway reports each use. Here `invoices` runs every 30 days, and `web` was seen a minute ago.

```sh
use() {
  curl -s $db/uses -H "$gateway" --json '{"uses":[{"client":"'$1'","version":'$2',"at":"'$(at "$3")'"}]}'
}

use invoices 1 '45 days ago'
use invoices 1 '15 days ago'
use web 1 '1 minute ago'  # {"valid_versions":[1],"turned_away":[]}
```

Start a rotation, with a deadline in a week. Both versions are now valid, so you can hand the new
secret to your clients, and `web` soon uses it.

```sh
curl -s $db/rotations -H "$owner" --json '{"deadline":"'$(at '7 days')'"}'
use web 2 now  # {"valid_versions":[1,2],"turned_away":[]}
```

Ask whom the rotation is waiting for. It lists `invoices`, with `expected_before_deadline` false,
because that job's next run is about 15 days away.

```sh
curl -s $db/stragglers -H "$owner"
```

So you chase that job's team, and they run it with the new secret. It was the last straggler, and
the old version is retired at once.

```sh
use invoices 2 now  # {"valid_versions":[2],"turned_away":[]}
```

You could also have written it off, or let the deadline cut it off. A rotation that knows of no
client at all waits for a first one, or for its deadline, since the gateways may not have reported
yet.

## The API

Times are in RFC 3339, and an error is `{"error": CODE, "message": TEXT}`. An owner's token opens
every route. A gateway's key opens only `/versions` and `/uses`, for all of its owner's credentials.

| Route | What it does |
|-|-|
| `GET /healthz` | Returns 200 while the service is ready, and needs no token |
| `POST /join`, `POST /login` | Take `name` and `password`, and return an owner's `token`. If `JOIN_CODE` is set, joining gets 403 without a `code` that equals it |
| `POST /logout` | Ends the session |
| `POST /gateways` | Takes a `label`, and returns a gateway's `key`, once |
| `GET /gateways`, `DELETE /gateways/:id` | List and revoke those keys |
| `POST /credentials` | Takes a `name`, and starts at version 1 |
| `GET /credentials`, `GET /credentials/:id` | Show `valid_versions`, `settle_seconds`, `last_turned_away_at` and the latest `rotation`, with its `retires_at` and a `status` of `overlapping`, `all_moved` or `deadline_reached` |
| `DELETE /credentials/:id` | Deletes it and its clients, unless a rotation is waiting for one |
| `POST /credentials/:id/rotations` | Takes a `deadline`, and adds the next version. It's a 409 while two are valid |
| `GET /credentials/:id/versions` | Returns `valid_versions`, oldest first |
| `POST /credentials/:id/uses` | Takes `uses`, each with a `client`, a `version` and an `at`, and returns `valid_versions` and `turned_away`. One bad use refuses them all with 400. Past uses may come in any order |
| `GET /credentials/:id/clients` | Lists every client, as `moved`, `settling`, `unmoved` or `written_off`, with its prediction, `settles_at` and its own `settle_seconds` or null |
| `GET /credentials/:id/stragglers` | Lists the unmoved: first those with no prediction, and then the furthest off. The settling follow, by the latest `settles_at` and then by name. After a deadline, they're the ones left behind |
| `POST /credentials/:id/write-offs` | Takes a `client`, which this rotation then doesn't wait for |
| `DELETE /credentials/:id/write-offs?client=NAME` | Takes that back |
| `DELETE /credentials/:id/clients?client=NAME` | Forgets a client, unless a rotation is waiting for it |
| `POST /credentials/:id/sweeps` | Takes `silent_since`, and optionally `prefix` and `preview`. Forgets the silent clients that no rotation is waiting for, and returns their names as `forgotten` |
| `PUT /credentials/:id/settling` | Takes `seconds`, a whole number from 0 to 2,592,000, and sets the credential's settling time. With a `client` too, it sets that client's own |
| `DELETE /credentials/:id/settling?client=NAME` | Removes a client's own time |

## Limits

A report has up to 1,000 uses and 1 MiB. An owner has up to 100 gateways' keys and 1,000
credentials, and one too many of either gets 409. There are two **quotas** on clients: 10,000 for
one credential, and 100,000 for one owner.

**A quota never refuses a report.** Every use by a known client is recorded. New clients are taken
while both quotas have room, in the order that they first appear, each with all of its uses. The
rest are **turned away**, and `turned_away` lists them once each, in that order. A client that's
turned away isn't known and holds no rotation open, so the old version can be retired while it's
using it. Watch a credential's `last_turned_away_at`, which is when the latest such report arrived,
or null.

**Reports that overlap wait for each other,** and each gets the answer that it would get if they
came one at a time. One gets 503 only after waiting for an hour, or if the server is short of memory
or connections, and should then be sent again. That hour is the whole server's time limit, so it
applies to other requests too. Only joining, logging in and making a gateway's key have their own,
of a minute.

## Sending a report again

A gateway should give each report an **idempotency key**, which is any unique text in an
`idempotency-key` header, and use the same one if it tries again. The report is then recorded once,
and each reply has the first `turned_away` and the versions that are valid by then. While over half
of the memory limit is in use, the service keeps no reply of over 2,000 bytes, so the repeat of a
report with such a long `turned_away` gets 409 `already_done`. So does that of a sweep with such a
long `forgotten`.

**A report is recorded even if there's no room to remember its idempotency key.** The service
remembers up to 100,000 of them for each gateway, each for a day. It takes no more of a gateway's
while it holds that many, and no report's while 60% of its memory limit is in use. So allow 50 MB
for each busy gateway, or more if its clients are being turned away.

A repeat under a key that wasn't remembered is a new report. It's recorded again, and gets a fresh
`turned_away`. That's harmless, unless a client has been forgotten since, which brings it back, or a
use was dated ahead. That use then counts from its new arrival, and can hide a slip.

An owner has 100,000 idempotency keys too. Past them its reports are still taken, but another write
with a new key gets 429.

## Sweeps

Short-lived clients, such as build runners, keep their places in the quotas until they're forgotten.
A sweep forgets many at once, so you can run one every night. To go on from the example above:

```sh
use ci-1 2 '10 days ago'; use ci-2 2 '1 hour ago'
week='"silent_since":"'$(at '7 days ago')'"'
curl -s $db/sweeps -H "$owner" --json '{'$week',"prefix":"ci-","preview":true}'  # only says whom
curl -s $db/sweeps -H "$owner" --json '{'$week',"prefix":"ci-"}'                 # {"forgotten":["ci-1"]}
```

**A sweep with no prefix can take a monthly job too,** since that's silent for weeks at a time. The
next rotation then wouldn't wait for it. So give a prefix, and try a preview first.

- A client is silent if its `last_used_at` is before `silent_since`, which can't be in the future. A
  use that was dated ahead counts from its arrival.
- `prefix` has 1 to 200 bytes, and is compared exactly with the start of each name.
- `forgotten` is in the order of the list of clients. With `preview` true, it's what the sweep would
  give now, and nothing changes.
- A swept client is gone as if you'd forgotten it by name, with its history and its own settling
  time. Its places in the quotas are free at once, and it's new if it's reported again.
- **A sweep leaves the stragglers of a rotation that's under way,** however silent they are, until
  you write them off or it ends. So sweep just before you start one.

## Settling

A client that has several replicas is on the new version as soon as one of them uses it. A settling
time makes the rotation wait until the old version has gone quiet. A credential's starts at 0, and a
client's own overrides it. Times last across rotations, and forgetting a client drops its own.

**Choose a time that's longer than any replica stays silent, plus the gateways' delay.** If each
replica calls at least every five minutes, and reports take up to a minute, 600 is enough.

- A client's wait starts when a report arrives that leaves it on the new version, where it wasn't
  before. A later use of an older version restarts it from that use, even if it's reported late or
  beside a newer one. A use that's dated ahead counts from its arrival.
- It's `settling` until `settles_at`, and then `moved`. A slip makes it `unmoved`. Nobody is
  settling with a time of 0, or while no rotation is under way.
- A settling client is a straggler. If you write it off, it's `written_off` until it has settled,
  and taking that back doesn't restart its wait.
- A changed time applies at once, also to waits that have ended. So raising it can make a moved
  client settle again, and **lowering it can retire the old version in that request.**
- When the last straggler settles, a background job retires the old version within a second. It may
  take two if the clock has jumped, and has to wait while the disk is full or failing. The deadline
  ends every wait.
- Gateways can't report while the service is down. So for 60 seconds after it starts, it retires
  nothing early on a credential where a client that isn't written off has a time above 0.
- **Gateways get no such minute after a full disk has refused their reports.** Once there's room,
  the job may retire the old version before a refused slip is sent again. To avoid that, stop the
  service, make room, and then start it.

A rotation's `retires_at` is when the old version will be retired if nothing more happens. It's the
deadline at the latest, and null once the rotation is over.

In data from before settling, every time is 0, and a client that had moved has waited since its last
saved use. Take a backup before you upgrade, since the earlier release won't open what this one
saves.

## Predictions

The service keeps a short **history** of when each client was used. Uses that come close together
count as one **run**, so a monthly job that makes thousands of calls is still monthly. A client's
`rhythm` has the usual time between its latest runs, as `every_seconds`, or as `every_months` if it
keeps to a date in UTC. It also has `missed_runs`, since the last use.

`next_expected_at` is the next run that hasn't been missed, and `expected_before_deadline` compares
that with the deadline. Both are null for a client that has been seen only once, or that has missed
three runs and been silent for over 15 minutes. It's an estimate from one period: a job that rests
at night and on weekends is daily, however long its history, and is expected on Saturday too.

**A client is sure to be daily once it has been used on each day of its working week for the last 14
days, always within the same 13 hours of the day.** That week has four to six days, the hours are by
UTC, and daily means that `every_seconds` is within 12 hours of a day. With a shorter history, a
missed day or a use outside those hours, one whose hours vary may get another period.

A client is **promised** if `expected_before_deadline` is true. It's **steady** if it has kept to
one date in the month, or one fixed interval, for its last six scheduled runs, and doesn't rest on
weekends.

**`expected_before_deadline` is also null if the client may come too late.** Take the longest gap
between the starts of its last six runs, or of all if it has fewer, and count it from the start of
its latest. If that doesn't end before the deadline, what would be true is null, so keep chasing
that client. False stays false. A steady client keeps its answer, also after one extra run. **True
is still an estimate,** since the next gap may be longer than those.

Close uses, such as a monthly job's reruns or its four nights, may be one run or several. The gap is
then counted both ways, and the later end decides, whatever `rhythm` says. **But six evenly spaced
runs in a row may pass for a steady schedule.** So a monthly job that takes six nights or more can
be promised for the next night. So can one that calls at even intervals, for its next call, while a
run is going on.

**A client's schedule is the one that five of its last six runs kept to.** So one extra run changes
neither the period nor the prediction, and a real change is learned by its sixth run at the latest.
An extra run is still a use, and one that starts within a tenth of the period of a scheduled run may
be taken for that run. While no schedule fits, the prediction is the usual interval after the latest
run. NOTES.md says when a long run counts as a new rhythm.

Two changes can take longer to learn. After working days, a schedule of under six hours may pass for
one more such day, for up to two days. And if runs make many calls, the history may join the
first new run to the last old one, so that with an extra run too, five of six aren't yet known.

## What's proved, and what's tested

### What you can rely on

**No straggler is cut off before the deadline.** The old version is retired early only if some
client is known, and every one has moved and settled, or been written off. A client that a rotation
is waiting for is never forgotten.

**A rotation keeps to its terms.** A version is added only when a single one is valid, and
leaves that one valid. A deadline never moves, and a saved retirement is never undone.

**Only reports move a client.** A client is added or moves only by a use that has just been reported
for it. Its wait starts no sooner than the report that moved it, and is never backdated after that.
A recorded slip is undone only if a use with a later date is on record too. That use may have
arrived first.

**Only you manage your credential.** Nobody else adds, rotates or deletes it, sets a settling time,
or writes off or forgets one of its clients. Reports can add clients, but never beyond either quota.

Those four are proved for every route and background job, and are also checked on every change as
the service runs. They protect only the clients that are known, so not one that was turned away,
forgotten or swept. And the dates are the gateways', so a wrong clock can still hide a slip
(NOTES.md).

**Predictions aren't proved.** They're tested estimates, and only inform you. The compiler checks
that only the routes that list clients use them, so one can't retire a version or delay that.

### How far the proofs go

Every proof takes the store library's word for how it keeps rows, and says nothing of a request that
panics, which saves nothing.

Unless it says "for every route and job", a proof below is about a function that the routes call,
and stops at their handlers. It's only tested that each handler passes on the real caller and the
time, asks for the right statuses or sweep, and sends the answer as it is. So is the reply to a
repeated report or sweep.

That the routes accept valid requests, and refuse others with the right status, is only tested too.
The whole server is compared with a plain model of the spec, with three clients, uses that are late,
tied or dated ahead, repeated reports, write-offs, settling times, forgetting, sweeps, deleting and
crashes.

### Versions and retirement

**Proved.** The valid versions are the newest, and at most the one before it, which isn't valid from
the deadline on. The replies to a report, `GET /credentials/:id` and `/versions` have the stored
valid versions. Whenever a rotation is checked, the old version is retired if it may be. Otherwise
the background job is set for the first moment when it may, or for the deadline.

Two more things are proved for every route and job, but only starting from an empty store. Nothing
checks them at run time, or in data that an earlier release saved. First, the last move or write-off
retires the old version in the same change, unless a client that isn't written off has a settling
time, and then it sets a time for the job. Second, no client is on a version that hasn't been
issued, or outlasts its credential.

**Only tested.** The job saves the retirement at the deadline. Until it has, which is at once unless
the disk is full or failing, setting the clock back would make the old version valid again.

### Reports

**Proved.** Each use in a report that's accepted is recorded, or has its client in `turned_away`.
Recording fails only for an unknown credential or version, or a date too far ahead. A client is
turned away only if it's unknown and a quota is full, and it stays unknown. A report sets
`last_turned_away_at` just if it turns one away. The compiler checks that only
`POST /credentials/:id/uses` takes a report.

A use of an older version makes its client count as not having moved, unless a use with a later date
is on record. That holds in any order of reports, and for a use that's dated ahead. A use of the new
version does put its client on that version, if it's later than all of that client's other uses. If
it's dated ahead, its arrival has to be later than the recorded ones too.

**Only tested.** It isn't proved that every valid report is accepted. The server can also refuse one
for lack of disk, memory or CPU time, and then none of its uses is recorded. Tests show which new
clients get the last places, and that `turned_away` has the others once each, in order. They show
that a report is recorded when there's no room for its idempotency key, and only once when there is,
and that overlapping reports are all taken, with the answers of some order.

### Settling

**Proved.** A move starts a client's wait at its report's arrival, or at its last use if the clock
has been set back. Otherwise only a later use of an older version changes the wait, to start at that
use.

Two things are proved for every route and job. First, once a client's use of an older version is
recorded, the old version isn't retired early until that client's settling time has passed, unless
it's written off. A use that was dated ahead counts from its arrival. Second, it isn't retired early
within 60 seconds of the service's start, while a client that isn't written off has a settling time.
Forgetting or sweeping the last such client lifts that at once. The second is also checked at run
time, and the first isn't.

**Only tested.** The first of those is only tested for uses that an earlier release saved, and so is
the service's noting when it starts. Tests also show that the rotation is checked after every change
that shortens a wait, such as lowering a settling time, that the job retires the old version within
a second of the last wait's end, and that `settles_at` and `retires_at` are right.

### Sweeps

**Proved.** A sweep forgets just those of a credential's clients that have the prefix, are silent by
their histories and aren't holding a rotation open. It never forgets one that has a recorded use at
or after `silent_since`, even if the clock has been set back. `forgotten` names those clients and no
others, as a preview does, and a preview changes no stored data. No other client changes, and nor
does `last_turned_away_at`. Given enough disk, memory and CPU time, a sweep is refused only for an
unknown credential or a time in the future.

**Only tested.** A sweep is saved whole or not at all, whatever fails, and `forgotten` is in order.

### Lists and predictions

**Proved.** The lists of clients and stragglers have each client with a status that was asked for,
and no other. A client's history loses no use, though it may forget the silences around one. It
stays in order, with at most 64 entries.

**Only tested.** The stragglers are in order, and a history never gains a use that didn't happen.
Rhythms and predictions are tested on generated schedules with an extra run, changes of schedule,
uneven gaps, bursts of runs, and working days with any hours.

### Accounts and privacy

**Proved.** `GET /credentials/:id` and `/versions`, and their refusals, don't depend on another
owner's credentials or clients. `POST /join` makes an account only after the check of its code has
passed, and a join code that the service holds has at least 12 bytes.

**Only tested.** That check takes only the right code, which isn't saved, logged or sent back. Tests
also cover signing in, what a gateway's key opens, and that the lists and the writes tell nobody of
another owner's data. They don't compare how long a reply takes, and an id shows how many others
were made in the same millisecond. The limit on credentials isn't proved, but is checked on every
change.

### Crashes and load

**Only tested.** Acknowledged reports, rotations, write-offs, settling times and deletions survive
crashes, power losses and disk faults, and requests may overlap.

Scripts also run the built program at its limits. It gets a rotation of 10,000 clients with 660,000
uses, one in which they all settle, and a sweep of 10,000 with the longest reply. It gets 100
reports of 1,000 new clients at once, 100,000 idempotency keys in a day, and more of those than fit
in 128 MB.
