// When a report's idempotency key is remembered. A new key is remembered for a day, unless one of
// the two limits below has been reached. The report is then recorded without it, since losing a
// slip is worse than recording a repeat.
import error
import serving
import server/http { Request, Response, SignedIn }
import server/saved_state { Edit }
import ./state { database, State }

// For each gateway or owner. The store enforces this, and refuses an owner's other writes at it.
pub const max_keys_per_caller = 100_000

// Of the memory limit. The store would let keys have 70%, which leaves too little for a large
// report.
const max_percent_of_memory = 60

// Like `database.write`, but a lack of room for the key never refuses the change.
pub fn write(request: Request, caller: SignedIn<Text>, change: Edit<State, Response>) -> Response {
  write_under_key(request, caller, change) else database.change(caller, change)
}

// Returns none, having saved nothing, if there's no room for a new key. A key that's already held
// always counts.
fn write_under_key(
  request: Request,
  caller: SignedIn<Text>,
  change: Edit<State, Response>,
) -> Response? {
  {
    if serving.lasts_past(max_percent_of_memory, pages: 0) { return kept_reply(request, caller) }
    some(database.write(request, caller, change))
  } catch refusal {
    if not may_be_for_its_key(refusal) { fail refusal }
    none
  }
}

// Returns the first reply if this request is a repeat. It saves nothing, not even a new key.
fn kept_reply(request: Request, caller: SignedIn<Text>) -> Response? {
  response = database.write(request, caller, (_, tx) => {
    tx.rollback()
    http.empty(204)
  })

  if response.is_repeat { response } else { none }
}

// Whether a write may have been refused only because there's no room for another key.
fn may_be_for_its_key(refusal: error.Error) -> Bool {
  refusal.had_no_effect() and (refusal.code == "too_many" or refusal.cause is :no_memory)
}
