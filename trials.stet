// One round of trials, which decides whether a breaker closes.

pub type Trials {
  // When each trial that's still out was admitted, oldest first.
  pub readonly pending: List<MonotonicTime> = [],
  pub readonly passed: Size = 0,
}
  claim every i in 0..@pending.size {
    every j in 0..i { @pending[j] <= @pending[i] }
  }

pub fn Trials.new() -> Trials { Trials {} }

// Returns false if the round already has all of its trials. One that has passed keeps its place.
pub fn Trials.admit(edit self, now: MonotonicTime, allowed: Int) -> Bool {
  proved require every admitted_at in @pending { admitted_at <= now }

  if @passed + @pending.size >= allowed { return false }
  @pending.push(now)
  true
}

// Returns when the first trial expired, if any has been out for `timeout`.
pub fn Trials.expired_at(self, now: MonotonicTime, timeout: Duration) -> MonotonicTime? {
  oldest = try @pending.first()
  if now - oldest >= timeout { oldest + timeout } else { none }
}

pub fn Trials.pass(edit self, admitted_at: MonotonicTime) {
  require @pending.has(admitted_at)

  claim @has_passed(old self, admitted_at)

  @withdraw(admitted_at)
  @passed += 1
}

// Frees the place of a trial that's still out. Trials that were admitted at the same time are
// interchangeable, so the time identifies one.
pub fn Trials.withdraw(edit self, admitted_at: MonotonicTime) {
  require @pending.has(admitted_at)

  claim @has_withdrawn(old self, admitted_at)

  index = @pending.find(admitted_at) else never
  _ = @pending.remove(index)
}

// The claims are written in terms of these definitions, which are never compiled.

// Whether this is `before`, once the trial that was admitted at that time has passed.
pub spec fn Trials.has_passed(self, before: Trials, admitted_at: MonotonicTime) -> Bool {
  @passed == before.passed + 1 and @has_one_less_pending(before, admitted_at)
}

// The same, once its ticket has come back unused.
pub spec fn Trials.has_withdrawn(self, before: Trials, admitted_at: MonotonicTime) -> Bool {
  @passed == before.passed and @has_one_less_pending(before, admitted_at)
}

spec fn Trials.has_one_less_pending(self, before: Trials, admitted_at: MonotonicTime) -> Bool {
  any i in 0..before.pending.size {
    before.pending[i] == admitted_at and @pending == before.pending[..i] + before.pending[i + 1..]
  }
}

pub spec fn Trials.admitted(self) -> Int { @passed + @pending.size }
