// The server with room for only MAX_KEYS idempotency keys, since 100,000 are too many for a scene.
import ./main { serve }

// A scene restarts the store's upkeep only for a function that's named `main`.
pub fn main() {
  serve(Env.get("MAX_KEYS")?.to_int() else panic("MAX_KEYS isn't set"))
}
