// One client of a credential, and whether it has moved to the newest version.
import server/store
import ./credential { Credential, Name, SettleSeconds, Version }
import ./history { History }

// A gateway's clock may be this far ahead of ours.
const max_clock_skew = 5m

pub data Use { version: Version, at: Moment }

// When a use counts as having happened. One that kept its date in the future would hide every slip
// until then.
pub fn Use.counted(self, now: Moment) -> Use {
  claim result.version == @version
  claim result.at == if @at <= now { @at } else { now }

  Use { version: @version, at: min(@at, now) }
}

// The order of uses by their times. At a tie, the older version wins.
fn Use.outranks(self, other: Use) -> Bool {
  @at > other.at or (@at == other.at and @version < other.version)
}

// A report's uses that are dated ahead all count as now, and would tie, though their dates give
// their order. So the last of a client's stands for them all. `own` is its uses in the report.
pub fn Use.stand_in(self, own: [Use], now: Moment) -> Use {
  claim result == self or (@at >= now and own.has(result) and result.outranks(self))
  claim @at < now or every other in own { not other.outranks(result) }

  if @at < now { return self }
  var last = self
  for other in own {
    if other.outranks(last) { last = other }
  }

  last
}

// An earlier time is a gateway's mistake, such as a date that was never set.
pub type UseTime = Moment where it >= Moment.epoch()

// `at` has no default. If it meant "now", a report that was held up could hide a later slip.
pub data ReportedUse { client: Name, version: Version, at: UseTime }

pub fn ReportedUse.use(self) -> Use { Use { version: @version, at: @at } }

pub type UseRefusal = unknown_version | in_the_future

// Checks what a gateway says against the newest version and the time. A use of a retired version is
// accepted, since it shows that the client is still there and hasn't moved.
pub fn Use.refusal(self, newest: Version, now: Moment) -> UseRefusal? {
  claim (result is none) == (@version <= newest and @at <= now + 5m)

  if @version > newest { return :unknown_version }
  if @at > now + max_clock_skew { :in_the_future } else { none }
}

// Reports come late and out of order, so a client's last use is the last one to happen, which may
// not be the last one to arrive. A use that's dated ahead has two times: it's dated in the future,
// but counted from its arrival. Going by either alone could hide a slip, so a client has two last
// uses, `last_counted` and `last_dated()`.
//
// A write-off names the version that the rotation was bringing in, so it ends with that rotation.
pub data Client {
  last_counted: Use,
  history: History,
  written_off_for: Version? = none,
  last_dated_if_saved: Use? = none,       // none in a row that was saved before this was kept
  settle_seconds: SettleSeconds? = none,  // overrides the credential's
  waiting_since: Moment? = none,          // none in a row that was saved before this was kept
}

// Saved rows have these fields under their first names.
pub Client is store.Row {
  last_counted as "latest"
  last_dated_if_saved as "latest_by_date"
}

// The last use by the gateways' clocks alone.
pub fn Client.last_dated(self) -> Use { @last_dated_if_saved else @last_counted }

// The version that the client is on. If its two last uses disagree, the older version wins.
pub fn Client.version(self) -> Version { min(@last_counted.version, @last_dated().version) }

// When it began to wait on the version that it's on.
pub fn Client.wait_start(self) -> Moment { @waiting_since else @last_counted.at }

// The history has a later use than `last_counted` only if our clock has been set back.
pub fn Client.is_silent_since(self, since: Moment) -> Bool {
  claim result == @has_no_use_since(since)

  @last_counted.at < since and (@history.last_use() is not some(last) or last < since)
}

// The same rule, written apart from the code that decides it.
pub spec fn Client.has_no_use_since(self, since: Moment) -> Bool {
  @last_counted.at < since and every span in @history.spans { span.last < since }
}

// Whether this use is on record: it's in the history, and the client is on no newer version unless
// it has a use that's dated later.
pub spec fn Client.has_recorded(self, use: Use, arrived: Moment) -> Bool {
  @history.covers(use.counted(arrived).at)
    and (use.at < @last_dated().at
      or (use.at == @last_dated().at and @last_dated().version <= use.version))
}

// Whether a use, at the time that it counts from, is in the history and holds the client up: either
// it's on no newer version, or its wait began no sooner.
pub spec fn Client.waits_out(self, use: Use) -> Bool {
  @history.covers(use.at) and (@version() <= use.version or use.at <= @wait_start())
}

pub fn Client.first_seen(use: Use, now: Moment) -> Client {
  claim result.last_dated() == use and result.last_counted == use.counted(now)
  claim result.written_off_for is none and result.wait_start() == now

  var history = History.empty()
  history.add(use.counted(now).at)
  Client { last_counted: use.counted(now), history, last_dated_if_saved: use, waiting_since: now }
}

// One step of `record_report`, which also sees to the wait. `use` has the date that the gateway
// gave it.
fn Client.update_history_and_last_uses(edit self, use: Use, now: Moment) {
  claim @has_recorded(use, now)
  claim every other: Use, arrived: Moment {
    if (old self).has_recorded(other, arrived) { @has_recorded(other, arrived) }
  }

  claim every at: Moment {
    if (old self).history.covers(at) { @history.covers(at) }
  }

  claim @written_off_for == old @written_off_for and @settle_seconds == old @settle_seconds
  claim @last_counted == use.counted(now) or @last_counted == old @last_counted
  claim if use.counted(now).at > old @last_counted.at { @last_counted == use.counted(now) }
  claim @last_dated() == use or @last_dated() == old @last_dated()
  claim @last_dated().at == max(use.at, old @last_dated().at)

  // A slip counts, unless the client is known to have used a newer version after it.
  claim if not (use.at < old @last_counted.at <= now and use.at < old @last_dated().at) {
    @version() <= use.version
  }

  // An earlier use never undoes a slip, by either time, and nor does a tie.
  claim if use.counted(now).at <= old @last_counted.at {
    @last_counted.version <= old @last_counted.version
  }

  claim if use.at <= old @last_dated().at { @last_dated().version <= old @last_dated().version }

  // A late report of the old version doesn't hold up a client that has moved since.
  claim if use.at < old @last_counted.at <= now { @last_counted == old @last_counted }
  claim if use.at < old @last_dated().at { @last_dated() == old @last_dated() }

  counted = use.counted(now)
  @history.add(counted.at)
  @last_dated_if_saved = if use.outranks(@last_dated()) { use } else { @last_dated() }

  // The order is also in doubt if our clock has been set back. The older version then wins.
  is_order_unknown = @last_counted.at > now
  if counted.outranks(@last_counted) or (is_order_unknown and use.version < @last_counted.version) {
    @last_counted = counted
  }
}

// Records all of the client's uses in one report, and starts or restarts its wait.
pub fn Client.record_report(edit self, uses: [Use], now: Moment) {
  claim every use in uses { @has_recorded(use, now) }
  claim @written_off_for == old @written_off_for and @settle_seconds == old @settle_seconds
  claim @last_dated() == old @last_dated() or uses.has(@last_dated())
  claim @last_counted == old @last_counted or any use in uses { @last_counted == use.counted(now) }
  claim not (old @last_dated()).outranks(@last_dated())

  // Its last use says which version it's on, even if the gateway's clock is fast.
  claim every last in uses {
    if is_last(last, uses)
        and ((old self).is_before(last, now) or (old self).ends_with(last, now)) {
      @version() == last.version
    }
  }

  // No use of an older version, in this report or before it, is later than the wait's start.
  claim every use in uses { @waits_out(use.counted(now)) }
  claim every earlier: Use {
    if (old self).waits_out(earlier) { @waits_out(earlier) }
  }

  // A move starts the wait. Otherwise only a later use of an older version changes it.
  claim if @version() > old @version() {
    @wait_start() == now or (@wait_start() > now and @history.last_use() == @wait_start())
  } else {
    @wait_start() == old @wait_start()
      or (@wait_start() > old @wait_start() and any use in uses {
        use.version < @version() and use.counted(now).at == @wait_start()
      })
  }

  (was_on, began) = (@version(), @wait_start())
  for index, use in uses {
    // A use that comes last is still later than the record, until it is that record.
    invariant every i in 0..uses.size {
      if is_last(uses[i], uses)
          and ((old self).is_before(uses[i], now) or (old self).ends_with(uses[i], now)) {
        @ends_with(uses[i], now) or (i >= index and @is_before(uses[i], now))
      }
    }

    @update_history_and_last_uses(use.stand_in(uses, now), now)
  }

  // A move counts from its arrival. The history is later only if our clock has been set back.
  var start = if @version() > was_on { max(now, @history.last_use() else now) } else { began }
  for use in uses {
    if use.version < @version() { start = max(start, use.counted(now).at) }
  }

  @waiting_since = start
}

// What the store's rules need to know of a row after a report. `was` is none for a new client.
pub spec fn Client.follows(self, was: Client?, uses: [Use], now: Moment) -> Bool {
  (every use in uses { @has_recorded(use, now) and @waits_out(use.counted(now)) })
    and @written_off_for == was?.written_off_for
    and @settle_seconds == was?.settle_seconds
    and (@last_dated() == was?.last_dated() or uses.has(@last_dated()))
    and (@last_counted == was?.last_counted
      or any use in uses { @last_counted == use.counted(now) })
    and (every last in uses {
      if is_last(last, uses) and was?.is_before(last, now) != false { @version() == last.version }
    })
    and match was {
      none => @wait_start() >= now
      some(earlier) => not earlier.last_dated().outranks(@last_dated())
        and @wait_start()
          >= (if @version() > earlier.version() { now } else { earlier.wait_start() })
        and every use: Use {
          if earlier.waits_out(use) { @waits_out(use) }
        }
    }
}

// Whether a use is dated after all of the others.
pub spec fn is_last(last: Use, uses: [Use]) -> Bool {
  every other in uses { other.at < last.at or other == last }
}

// Whether the uses on record are all earlier than this one, both as dated and as counted.
pub spec fn Client.is_before(self, use: Use, now: Moment) -> Bool {
  @last_dated().at < use.at and @last_counted.at < min(use.at, now)
}

spec fn Client.ends_with(self, use: Use, now: Moment) -> Bool {
  @last_dated() == use and @last_counted == use.counted(now)
}

// When its wait ends, or none if its settling time is 0. Such a client doesn't wait even if the
// clock has been set back.
pub fn Client.wait_end(self, credential: Credential) -> Moment? {
  seconds = @settle_seconds else credential.settle_seconds
  if seconds == 0 { none } else { @wait_start() + 1s * seconds }
}

// The same rule, written apart from the code that decides it.
pub spec fn Client.has_waited(self, credential: Credential, now: Moment) -> Bool {
  not @has_settling_time(credential) or @wait_start() + @settling_time(credential) <= now
}

pub spec fn Client.has_settling_time(self, credential: Credential) -> Bool {
  @settling_time(credential) > 0s
}

pub spec fn Client.settling_time(self, credential: Credential) -> Duration {
  match @settle_seconds {
    some(own) => Duration.from_seconds(own)
    none => Duration.from_seconds(credential.settle_seconds)
  }
}

pub table Status | is_straggler: Bool {
  moved          | false
  settling       | true
  unmoved        | true
  written_off    | false
}

pub fn Client.status(self, credential: Credential, now: Moment) -> Status {
  spec newest = credential.version
  claim (result is :moved)
    == (@version() == newest and (@has_waited(credential, now) or not credential.is_rotating(now)))
  claim (result is :unmoved) == (@version() != newest and @written_off_for != newest)
  claim (result is :written_off) == (result is not :moved and @written_off_for == newest)

  // A slip that's on record counts, however its report arrived, until a newer use is dated after
  // it.
  claim every slip: Use, arrived: Moment {
    if result is :moved | :settling and @has_recorded(slip, arrived) and slip.version < newest {
      @last_dated().version >= newest and @last_dated().at > slip.at
    }
  }

  is_on_newest = @version() == credential.version
  is_waiting = credential.is_rotating(now) and @wait_end(credential) is some(end) and now < end
  if is_on_newest and not is_waiting { return :moved }
  if @written_off_for == credential.version { return :written_off }
  if is_on_newest { :settling } else { :unmoved }
}

// Whether a rotation is under way, and has this client as a straggler.
pub fn Client.is_waited_for(self, credential: Credential, now: Moment) -> Bool {
  credential.is_rotating(now) and @status(credential, now).is_straggler
}
