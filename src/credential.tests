const noon = Moment.epoch() + 12h

test "both versions are valid up to the deadline, and not at it" {
  var credential = Credential { name: "db" }
  expect credential.valid_versions(noon) == [1]
  credential.start_rotation(noon + 1h, noon)
  expect credential.valid_versions(noon + 1h - 1us) == [1, 2]
  expect credential.valid_versions(noon + 1h) == [2]
}

test "a rotation needs a deadline in the future, and the last one to be over" {
  var credential = Credential { name: "db" }
  expect credential.start_rotation(noon, noon) fails :deadline_passed
  credential.start_rotation(noon + 1h, noon)
  expect credential.start_rotation(noon + 2h, noon + 59m) fails :already_rotating
  credential.start_rotation(noon + 2h, noon + 1h)
  expect credential.valid_versions(noon + 1h) == [2, 3]
}

test "a retirement that's saved late is dated at the deadline" {
  var credential = Credential { name: "db" }
  credential.start_rotation(noon + 1h, noon)
  credential.retire_old_version(noon + 5h)
  expect credential.rotation?.retired_at == noon + 1h
  expect credential.valid_versions(noon) == [2]
}
