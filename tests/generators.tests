// Draws the settings and events for the random tests.

import breaker { Rates, Settings, SlowCalls }
import random

// A ticket is given by its position among those that are out, and a result by its status.
pub type Event = ask | record(Size, Int) | return_unused(Size) | set_time(Duration)

// Tickets come back as often as they're asked for. The time moves half as often, so that ties are
// common.
type Kind = ask | hand_back | move_time
const kinds: List<Kind> = [:ask, :ask, :hand_back, :hand_back, :move_time]

// Time mostly goes forward.
const time_steps = [-1s, 0s, 1s, 2s, 3s]

// With `returns_unused`, one ticket in three comes back unused.
pub fn draw_event(
  edit rng: random.Rng,
  now: Duration,
  tickets_out: Size,
  returns_unused: Bool = false,
  fails_one_in: Int = 3,
) -> Event {
  match kinds[rng.below(kinds.size)] {
    :ask => :ask
    :hand_back => {
      if tickets_out == 0 { return :set_time(now) }
      index = rng.below(tickets_out)
      if returns_unused and rng.below(3) == 0 { return :return_unused(index) }
      :record(index, if rng.below(fails_one_in) == 0 { 500 } else { 200 })
    }
    :move_time => :set_time(max(now + time_steps[rng.below(time_steps.size)], 0s))
  }
}

// Small settings make ties and changes of state common.
pub fn small_settings(edit rng: random.Rng) -> Settings {
  window = 1 + rng.below(6)
  max_age = (1 + rng.below(8)) * 1s
  slow_calls = SlowCalls { duration: (1 + rng.below(4)) * 1s, limit: limit_up_to(window, edit rng) }
  has_slow_calls = rng.below(2) == 0
  rates = Rates {
    slice: (1 + rng.below(3)) * 1s,
    slices: 1 + rng.below(4),
    min_calls: 1 + rng.below(5),
    failure_percent: percentage(edit rng),
    slow_percent: if has_slow_calls { percentage(edit rng) } else { none },
  }

  settings = Settings {
    window,
    max_age: if rng.below(2) == 0 { max_age } else { none },
    failure_limit: limit_up_to(window, edit rng),
    slow_calls: if has_slow_calls { slow_calls } else { none },
    rates: if rng.below(2) == 0 { rates } else { none },
    cool_down: rng.below(4) * 1s,
    trials: 1 + rng.below(3),
    trial_timeout: (1 + rng.below(5)) * 1s,
  }

  has_limit = settings.failure_limit is not none
    or (settings.slow_calls is some(slow) and slow.limit is not none)
    or (settings.rates is not none and (rates.failure_percent else rates.slow_percent) is not none)
  if has_limit { settings } else { small_settings(edit rng) }
}

// One limit in three is off.
fn limit_up_to(most: Int, edit rng: random.Rng) -> Int? {
  if rng.below(3) == 0 { none } else { 1 + rng.below(most) }
}

// A share of a few calls often lands on one of these, or just beside it.
fn percentage(edit rng: random.Rng) -> Int? {
  choices = [1, 25, 33, 34, 50, 51, 66, 67, 100]
  choices[(try limit_up_to(choices.size, edit rng)) - 1]
}
