// The clock of a shutdown, which begins at SIGTERM.
//
// Each controller's connection goes on making trips until no request needs one. If that takes 9.4
// seconds, the listener cancels it, which fails its requests as any loss of a controller does. Each
// tool's connection takes the steps in tool_shutdown.stet.
//
// Those need a deadline of their own. The listener's is no use for them, since it cancels an idle
// connection at once, and any other before the time is up.
import net
import tasks

pub const timeout = 10s
const time_to_exit = 50ms

// SIGTERM doesn't end a wait on a socket, so a connection that has to notice it looks this often.
pub const check_interval = 500ms

pub type Countdown { started: MonotonicTime? = none }

pub shared port Shutdown = Countdown { start }

pub fn new() -> Countdown { Countdown {} }

// Returns when the shutdown began, which is now unless it has been called before.
fn Countdown.start(edit self, now: MonotonicTime) -> MonotonicTime {
  started = @started else now
  @started = started
  started
}

// A tool's connection may not notice the signal for seconds, so this waits for it in the
// background.
pub fn start_at_signal() {
  if Signal.wait_for_term() is :stop { _ = Shutdown.start(Clock.monotonic()) }
}

// Runs `work` with what's left of the shutdown as its deadline, even in a canceled task.
pub fn in_time_left<E>(work: fn() fails E) fails E {
  now = Clock.monotonic()
  tasks.uncanceled(max(Shutdown.start(now) + timeout - time_to_exit - now, 0s), work)
}
