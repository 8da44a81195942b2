// For scenes in which several people act at once.
import tasks
import server/scenarios

// A simulation tries few orders of a scene this long, so each racer also starts after a drawn lag.
// That's in tenths of a millisecond, and a press takes several milliseconds.
pub type Lag = Int where 0 <= it <= 30

pub fn status_after(lag: Lag, call: scenarios.Call) -> Int {
  _ = tasks.sleep(0.1ms * lag)
  call.send().status()
}
