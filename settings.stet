// What a breaker's owner chooses, and which choices make sense.

pub data Settings {
  // Only this many of the latest results are recent.
  window: Int = 20,
  // If this is set, a result also stops being recent once it's this old.
  max_age: Duration? = none,
  // The breaker opens when this many recent calls have failed. With none, they aren't counted.
  failure_limit: Int? = 10,
  // With none, no call is slow, since no default would suit both a sensor and a web service.
  slow_calls: SlowCalls? = none,
  // With none, the breaker goes by the counts alone, and has no numbers to read.
  rates: Rates? = none,
  // How long the breaker stays open before it tests recovery.
  cool_down: Duration = 30s,
  // How many calls it admits to test recovery. It closes once they have all gone well.
  trials: Int = 3,
  // A trial that has been out for this long is abandoned, which reopens the breaker.
  trial_timeout: Duration = 60s,
}

pub data SlowCalls {
  // A call is slow if it takes at least this long, whatever its outcome.
  duration: Duration,
  // The breaker opens when this many recent calls were slow. With none, they aren't counted.
  limit: Int?,
}

// Rates have their own recent calls, so `window` and `max_age` play no part in them.
pub data Rates {
  // Time is cut into slices of this length, from the first result since the breaker was made or
  // last closed.
  slice: Duration = 1s,
  // The recent calls are those in this many of the latest slices, including the current one.
  slices: Int = 60,
  // No rate opens the breaker on fewer recent calls than this.
  min_calls: Int = 20,
  // A failure opens it if at least this percentage of the recent calls have then failed.
  failure_percent: Int? = 50,
  // The same for a slow call. It takes `slow_calls` to say which those are.
  slow_percent: Int? = none,
}

// Each case names the setting that's wrong.
pub table InvalidSetting | requirement: Str {
  window                 | "window must be at least 1"
  max_age                | "max_age must be positive"
  failure_limit          | "failure_limit must be from 1 to window"
  slow_duration          | "slow_calls.duration must be positive"
  slow_limit             | "slow_calls.limit must be from 1 to window"
  cool_down              | "cool_down can't be negative"
  trials                 | "trials must be at least 1"
  trial_timeout          | "trial_timeout must be positive"
  no_limit               | "limits can't all be off: set failure_limit, slow_calls.limit or a percentage in rates"
  slice                  | "rates.slice must be positive"
  slices                 | "rates.slices must be from 1 to 10,000"
  min_calls              | "rates.min_calls must be at least 1"
  failure_percent        | "rates.failure_percent must be from 1 to 100"
  slow_percent           | "rates.slow_percent must be from 1 to 100"
  no_slow_duration       | "rates.slow_percent needs a slow_calls.duration"
}

InvalidSetting is Shown {
  fn text(self) -> Text { "the circuit breaker's {@requirement}" }
}

// A limit that's larger than the window could never be reached, so the breaker would guard nothing.
internal fn Settings.problem(self) -> InvalidSetting? {
  if @window < 1 { return :window }
  if @max_age is some(age) and age <= 0s { return :max_age }
  if @failure_limit is some(limit) and not 1 <= limit <= @window { return :failure_limit }
  if @slow_calls is some(slow) {
    if slow.duration <= 0s { return :slow_duration }
    if slow.limit is some(limit) and not 1 <= limit <= @window { return :slow_limit }
  }

  if @cool_down < 0s { return :cool_down }
  if @trials < 1 { return :trials }
  if @trial_timeout <= 0s { return :trial_timeout }
  if @rates is some(rates) {
    if rates.slice <= 0s { return :slice }
    if not 1 <= rates.slices <= 10_000 { return :slices }
    if rates.min_calls < 1 { return :min_calls }
    if rates.failure_percent is some(percent) and not 1 <= percent <= 100 {
      return :failure_percent
    }

    if rates.slow_percent is some(percent) {
      if not 1 <= percent <= 100 { return :slow_percent }
      if @slow_calls is none { return :no_slow_duration }
    }
  }

  limits = [@failure_limit, @slow_limit(), @rates?.failure_percent, @rates?.slow_percent]
  if limits.all(limit => limit is none) { return :no_limit }
  none
}

internal fn Settings.slow_limit(self) -> Int? { @slow_calls?.limit }

// The claims are written in terms of these definitions, which are never compiled. They say what
// each setting's message says, and share nothing with `problem`.

internal spec fn Settings.is_valid(self) -> Bool {
  every setting: InvalidSetting { @meets_requirement(setting) }
}

internal spec fn Settings.meets_requirement(self, setting: InvalidSetting) -> Bool {
  match setting {
    :window => @window >= 1
    :max_age => if @max_age is some(age) { age > 0s }
    :failure_limit => if @failure_limit is some(limit) { limit >= 1 and limit <= @window }
    :slow_duration => if @slow_calls is some(slow) { slow.duration > 0s }
    :slow_limit => if @slow_calls is some(slow) and slow.limit is some(limit) {
      limit >= 1 and limit <= @window
    }
    :cool_down => @cool_down >= 0s
    :trials => @trials >= 1
    :trial_timeout => @trial_timeout > 0s
    :no_limit => @failure_limit is not none
      or (@slow_calls is some(slow) and slow.limit is not none)
      or (@rates is some(rates)
        and (rates.failure_percent is not none or rates.slow_percent is not none))
    :slice => if @rates is some(rates) { rates.slice > 0s }
    :slices => if @rates is some(rates) { rates.slices >= 1 and rates.slices <= 10_000 }
    :min_calls => if @rates is some(rates) { rates.min_calls >= 1 }
    :failure_percent => if @rates is some(rates) and rates.failure_percent is some(percent) {
      percent >= 1 and percent <= 100
    }
    :slow_percent => if @rates is some(rates) and rates.slow_percent is some(percent) {
      percent >= 1 and percent <= 100
    }
    :no_slow_duration => if @rates is some(rates) and rates.slow_percent is not none {
      @slow_calls is not none
    }
  }
}

// What the arithmetic on slices relies on.
internal spec fn Rates.is_usable(self) -> Bool {
  @slice > 0s
    and @slices >= 1
    and (if @failure_percent is some(percent) { 1 <= percent <= 100 })
    and (if @slow_percent is some(percent) { 1 <= percent <= 100 })
}
