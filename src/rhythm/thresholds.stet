// The counts and lengths of time that a forecast goes by.
part of rhythm

// ## Runs

// A silence that's this many times shorter than the usual one is only a pause within a run.
const pause_ratio = 4

// A pause that's no longer than this is never enough to split a rerun off a scheduled run.
const harmless_pause = 1h

// Uses that come this far apart are separate runs, unless they add up to a slower schedule.
const nearly_a_day = 20h

// Gateways report in batches, so a silence this short says nothing.
const report_delay = 15m

// ## When use has gone on for too long to be one run

// Until the latest run has lasted this long, it may well be a rerun and not a new rhythm.
const rerun_grace = 1h

// Past this, an earlier run was more likely a stretch of regular use, which a weekend or an outage
// ended.
const stretch_after = 48h

// Past this, the latest run is a new rhythm even to the cautious count of the longest gap, if it's
// also far longer than the earlier runs.
const lasting_change_after = 24h * 14

// ## Schedules

// Only this many of the latest runs set the period, so that a new schedule is soon learned.
const runs_for_period = 12

// This many of the latest runs say whether a schedule fits, whether the client is steady, and what
// its longest gap is.
const recent_runs = 6

// A steady client's run is no further than this from its time, however long its interval. A tenth
// alone would let a job on the 1st and the 16th pass for one every 15 days.
const max_steady_drift = 20h

const missed_runs_when_quiet = 3

// This allows for a February whose run began late.
const shortest_month = 24h * 27

// ## Working days

// The silences of a client that's used on working days. One that's longer than a night is time off,
// such as a Sunday between two long days.
const shortest_night = 6h
const longest_night = 30h
const longest_weekend = 24h * 4

// A working week has this many days or more. For this long, its uses have all been within this many
// hours of the day.
const fewest_working_days = 4
const two_weeks = 24h * 14
const longest_day = 13h
