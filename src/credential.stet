// A shared credential, and which of its versions are valid. The service numbers the versions, and
// never holds their secret values.
import server/store

pub type Name = Text where 1 <= it.size <= 200
pub type Version = Int where 1 <= it

// How long a client has to stay off the old version before it counts as moved.
pub type SettleSeconds = Int where 0 <= it <= 2_592_000

// A time during which the newest version and the one before it are both valid.
pub data Rotation {
  started_at: Moment,
  deadline: Moment,
  retired_at: Moment? = none,
  may_end_at: Moment? = none,  // when it can end early, if it's waiting only for time to pass
}

// Saved rows have this field under its first name.
pub Rotation is store.Row { may_end_at as "settles_at" }

// `version` is the newest one, and `rotation` is the one that brought it in.
pub data Credential {
  name: Name,
  version: Version = 1,
  rotation: Rotation? = none,
  // when a report last had a client that there was no room for
  last_turned_away_at: Moment? = none,
  settle_seconds: SettleSeconds = 0,  // for each client that has no time of its own
} where rotation is none or version >= 2

// Returns when the old version was retired, or none if it's still valid. A deadline counts from the
// moment that it comes, even if the server hasn't saved that yet.
pub fn Rotation.ended_at(self, now: Moment) -> Moment? {
  @retired_at else if now >= @deadline { @deadline } else { none }
}

// When a job has to look at it, unless it has ended.
pub fn Rotation.due_at(self) -> Moment { min(@may_end_at else @deadline, @deadline) }

pub fn Credential.is_rotating(self, now: Moment) -> Bool {
  @rotation is some(rotation) and rotation.ended_at(now) is none
}

// Oldest first.
pub fn Credential.valid_versions(self, now: Moment) -> List<Int> {
  claim result.size <= 2 and result.has(@version)
  claim every version in result { version == @version or version == @version - 1 }
  claim result.has(@version - 1)
    == (@rotation is some(rotation) and rotation.retired_at is none and now < rotation.deadline)

  if @is_rotating(now) { [@version - 1, @version] } else { [@version] }
}

pub type StartRefusal = already_rotating | deadline_passed

pub fn Credential.start_rotation(edit self, deadline: Moment, now: Moment) {
  claim fails == ((old self).is_rotating(now) or deadline <= now)
  claim if fails { self == old self }
  claim if succeeds {
    @valid_versions(now) == [old @version, old @version + 1] and @rotation?.deadline == deadline
  }

  // Starting a rotation never locks out a client that works now.
  claim every version in (old self).valid_versions(now) { @valid_versions(now).has(version) }

  if @is_rotating(now) { fail StartRefusal.already_rotating }
  if deadline <= now { fail StartRefusal.deadline_passed }
  @version += 1
  @rotation = Rotation { started_at: now, deadline }
}

// Ends the rotation for good, if there is one.
pub fn Credential.retire_old_version(edit self, now: Moment) {
  if edit @rotation is some(rotation) { rotation.retired_at = rotation.ended_at(now) else now }
}
