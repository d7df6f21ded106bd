// An outcome type that borrows works in a shared breaker just as it does alone.

import breaker { Acceptance, Breaker, Counts, Receipt, Refusal, Settings, State, Ticket, Verdict }
import random
import ./generators { small_settings }
import ./helpers { at }

data Reply { body: Str }

fn judge_text(text: Str) -> Verdict {
  if text == "down" { :failure } else { :success }
}

fn judge_bytes(bytes: [u8]) -> Verdict { judge_text(bytes.utf8() else "down") }

fn judge_reply(reply: Reply) -> Verdict { judge_text(reply.body) }

locked port Texts = Breaker<Str> { ask, record, return_unused, state, recent }
locked port Packets = Breaker<[u8]> { ask, record, return_unused, state, recent }
locked port Replies = Breaker<Reply> { ask, record, return_unused, state, recent }

const settings = Settings { failure_limit: 2 }

test "a breaker of borrowed strings can be shared"
    with Texts = Breaker<Str>.new(judge_text, settings) {
  expect Texts.return_unused(Texts.ask(at(0s)), at(0s)) == :accepted
  for _ in 0..2 {
    expect Texts.record(Texts.ask(at(0s)), "down", at(0s)) == :counted
  }

  expect Texts.ask(at(1s)) fails :open(29s)
}

test "so can one of borrowed bytes" with Packets = Breaker<[u8]>.new(judge_bytes, settings) {
  expect Packets.return_unused(Packets.ask(at(0s)), at(0s)) == :accepted
  for _ in 0..2 {
    expect Packets.record(Packets.ask(at(0s)), "down", at(0s)) == :counted
  }

  expect Packets.ask(at(1s)) fails :open(29s)
}

test "so can one of records that borrow" with Replies = Breaker<Reply>.new(judge_reply, settings) {
  down = Reply { body: "down" }
  expect Replies.return_unused(Replies.ask(at(0s)), at(0s)) == :accepted
  for _ in 0..2 {
    expect Replies.record(Replies.ask(at(0s)), down, at(0s)) == :counted
  }

  expect Replies.ask(at(1s)) fails :open(29s)
}

// This has each other way to hold a borrow.
type Mixed = optional(Str?) | lines(List<Str>) | pair((Int, [u8])) | page(read Page)
data Page { body: Text }

fn judge_mixed(outcome: Mixed) -> Verdict {
  match outcome {
    :optional(text) => judge_text(text else "down")
    :lines(lines) => judge_text(lines[0])
    :pair((_, bytes)) => judge_bytes(bytes)
    :page(page) => judge_text(page.body)
  }
}

locked port Mixtures = Breaker<Mixed> { ask, record, return_unused, state, recent }

// Runs random events through a breaker of its own, and through a port's operations.
fn compare<Outcome>(
  take alone: Breaker<Outcome>,
  outcomes: [Outcome],
  take rng: random.Rng,
  ask: fn(MonotonicTime) -> Ticket<Outcome> fails Refusal,
  record: fn(take Ticket<Outcome>, Outcome, MonotonicTime) -> Receipt,
  return_unused: fn(take Ticket<Outcome>, MonotonicTime) -> Acceptance,
  look: fn(MonotonicTime) -> (State, Counts?),
) {
  var out = List<(Ticket<Outcome>, Ticket<Outcome>)>(), now = at(0s)
  for _ in 0..100 {
    now += rng.below(2) * 1s
    expect look(now) == (alone.state(now), alone.recent(now))
    if out.is_empty() or rng.below(2) == 0 {
      own = alone.ask(now) catch refusal {
        expect ask(now) fails other and other == refusal
        continue
      }

      out.push((own, ask(now)))
    } else {
      (own, shared) = out.remove(rng.below(out.size))
      if outcomes.get(rng.below(outcomes.size + 1)) is some(outcome) {
        expect record(shared, outcome, now) == alone.record(own, outcome, now)
      } else {
        expect return_unused(shared, now) == alone.return_unused(own, now)
      }
    }
  }
}

test "any outcome that borrows gets the same answers shared as alone" (seed: u64) {
  var rng = random.new(seed)
  drawn = small_settings(edit rng)
  pages = [Page { body: "up" }, Page { body: "down" }]

  with Texts = Breaker<Str>.new(judge_text, drawn) {
    compare(
      Breaker<Str>.new(judge_text, drawn),
      [pages[0].body[..], pages[1].body[..]],
      rng,
      Texts.ask,
      Texts.record,
      Texts.return_unused,
      now => (Texts.state(now), Texts.recent(now)),
    )
  }

  with Packets = Breaker<[u8]>.new(judge_bytes, drawn) {
    compare(
      Breaker<[u8]>.new(judge_bytes, drawn),
      [pages[0].body.bytes, pages[1].body.bytes],
      rng,
      Packets.ask,
      Packets.record,
      Packets.return_unused,
      now => (Packets.state(now), Packets.recent(now)),
    )
  }

  with Replies = Breaker<Reply>.new(judge_reply, drawn) {
    compare(
      Breaker<Reply>.new(judge_reply, drawn),
      pages.map(page => Reply { body: page.body }),
      rng,
      Replies.ask,
      Replies.record,
      Replies.return_unused,
      now => (Replies.state(now), Replies.recent(now)),
    )
  }

  var mixtures = List<Mixed>()
  for page in pages {
    mixtures += [
      :optional(page.body),
      :lines(page.body.lines()),
      :pair((0, page.body.bytes)),
      :page(page),
    ]
  }

  with Mixtures = Breaker<Mixed>.new(judge_mixed, drawn) {
    compare(
      Breaker<Mixed>.new(judge_mixed, drawn),
      mixtures,
      rng,
      Mixtures.ask,
      Mixtures.record,
      Mixtures.return_unused,
      now => (Mixtures.state(now), Mixtures.recent(now)),
    )
  }
}
