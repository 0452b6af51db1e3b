// One client of a credential, and whether it has moved to the newest version.
import ./credential { Version }
import ./history { History }

// A gateway's clock may be this far ahead of ours.
const max_clock_skew = 5m

pub data Use { version: Version, at: Moment }

pub type UseRefusal = unknown_version | in_the_future

// Checks what a gateway says against the newest version and the time. A use of a retired version is
// accepted, since it shows that the client is still there and hasn't moved.
pub fn reported_use(version: Version, at: Moment, newest: Version, now: Moment) -> Use {
  claim fails == (version > newest or at > now + 5m)
  claim if succeeds and at <= now { result == Use { version, at } }

  // A use that's dated in the future would hide every slip until then.
  claim if succeeds { result.version == version and result.at <= now }

  if version > newest { fail UseRefusal.unknown_version }
  if at > now + max_clock_skew { fail UseRefusal.in_the_future }
  Use { version, at: min(at, now) }
}

// `latest` is the use that decides whether it has moved. Reports come late and out of order, so
// that's the last one to happen, which may not be the last one to arrive.
//
// A write-off names the version that the rotation was bringing in, so it ends with that rotation.
pub data Client { latest: Use, history: History, written_off_for: Version? = none }

pub fn Client.first_seen(use: Use) -> Client {
  claim result.latest == use and result.written_off_for is none

  var history = History.empty()
  history.add(use.at)
  Client { latest: use, history }
}

pub fn Client.record(edit self, use: Use, now: Moment) {
  claim @written_off_for == old @written_off_for
  claim @latest == use or @latest == old @latest
  claim if use.at > old @latest.at { @latest == use }

  // A slip counts, unless the client is known to have used a newer version after it.
  claim if not (use.at < old @latest.at <= now) { @latest.version <= use.version }

  // A report that's late or repeated never undoes a slip, and nor does a tie.
  claim if use.at <= old @latest.at { @latest.version <= old @latest.version }

  // A late report of the old version doesn't hold up a client that has moved since.
  claim if use.at < old @latest.at <= now { @latest == old @latest }

  @history.add(use.at)

  // The order is in doubt at a tie, or if our clock has been set back. The older version then wins.
  is_order_unknown = use.at == @latest.at or @latest.at > now
  if use.at > @latest.at or (is_order_unknown and use.version < @latest.version) { @latest = use }
}

pub type Status = moved | unmoved | written_off

pub fn Client.status(self, newest: Version) -> Status {
  claim (result is :moved) == (@latest.version == newest)
  claim (result is :unmoved) == (@latest.version != newest and @written_off_for != newest)

  if @latest.version == newest { return :moved }
  if @written_off_for == newest { :written_off } else { :unmoved }
}
