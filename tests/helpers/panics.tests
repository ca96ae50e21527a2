// Reads what a panic says.
import runtime
import sim
import tasks

// The message that the call panics with, or none if it returns.
pub fn panic_of(call: fn()) -> Text? {
  sim.allow_panics(1)
  tasks.isolated(() => call()) catch _ { return (try runtime.last_stop()).message }
  none
}
