// What the scripts in this folder share. It has no `main`, so it isn't one itself.
import unix { Process }

// Returns the processor time so far, which the scripts that run beside this one don't add to.
pub fn time_used() -> Duration {
  :ok(user, system, _) = Process.resource_usage() else panic("the time used isn't known")
  1us * (user + system)
}

// Returns the most memory that the whole run has taken so far.
pub fn peak_mb() -> Int {
  :ok(_, _, peak_bytes) = Process.resource_usage() else panic("the peak memory isn't known")
  peak_bytes / 1_000_000
}

pub type Order = rising | falling | scattered

// Puts some scattered numbers in this order.
pub fn Order.arrange(self, edit numbers: [Int]) {
  if self is not :scattered { numbers.sort() }
  if self is :falling { numbers.reverse() }
}
