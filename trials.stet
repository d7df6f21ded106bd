// One round of trials, which decides whether a breaker closes.

pub type Trials {
  // When each trial that's still out was admitted, oldest first.
  pub readonly pending: List<MonotonicTime> = [],
  pub readonly passed: Size = 0,
}

pub fn Trials.new() -> Trials { Trials {} }

// Returns false if the round already has all of its trials. One that has passed keeps its place.
pub fn Trials.admit(edit self, now: MonotonicTime, allowed: Int) -> Bool {
  if @passed + @pending.size >= allowed { return false }
  @pending.push(now)
  true
}

// Returns when the first trial expired, if any has been out for `timeout`.
pub fn Trials.expired_at(self, now: MonotonicTime, timeout: Duration) -> MonotonicTime? {
  oldest = try @pending.first()
  if now - oldest >= timeout { oldest + timeout } else { none }
}

// Trials that were admitted at the same time are interchangeable, so the time identifies one.
pub fn Trials.pass(edit self, admitted_at: MonotonicTime) {
  require @pending.has(admitted_at)

  index = @pending.find(admitted_at) else never
  _ = @pending.remove(index)
  @passed += 1
}
