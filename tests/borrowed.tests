// An outcome type that borrows works in a shared breaker just as it does alone.

import breaker { Breaker, Settings, Verdict }
import ./helpers { at }

data Reply { body: Str }

fn judge_text(text: Str) -> Verdict { if text == "down" { :failure } else { :success } }

fn judge_bytes(bytes: [u8]) -> Verdict { judge_text(bytes.utf8() else "down") }

fn judge_reply(reply: Reply) -> Verdict { judge_text(reply.body) }

locked port Texts = Breaker<Str> { ask, record, return_unused, state, recent }
locked port Packets = Breaker<[u8]> { ask, record, return_unused, state, recent }
locked port Replies = Breaker<Reply> { ask, record, return_unused, state, recent }

const settings = Settings { failure_limit: 2 }

test "a breaker of borrowed strings can be shared" with Texts = Breaker<Str>.new(judge_text, settings) {
  expect Texts.return_unused(Texts.ask(at(0s)), at(0s)) == :accepted
  for _ in 0..2 { expect Texts.record(Texts.ask(at(0s)), "down", at(0s)) == :counted }
  expect Texts.ask(at(1s)) fails :open(29s)
}

test "so can one of borrowed bytes" with Packets = Breaker<[u8]>.new(judge_bytes, settings) {
  expect Packets.return_unused(Packets.ask(at(0s)), at(0s)) == :accepted
  for _ in 0..2 { expect Packets.record(Packets.ask(at(0s)), "down", at(0s)) == :counted }
  expect Packets.ask(at(1s)) fails :open(29s)
}

test "so can one of records that borrow" with Replies = Breaker<Reply>.new(judge_reply, settings) {
  down = Reply { body: "down" }
  expect Replies.return_unused(Replies.ask(at(0s)), at(0s)) == :accepted
  for _ in 0..2 { expect Replies.record(Replies.ask(at(0s)), down, at(0s)) == :counted }
  expect Replies.ask(at(1s)) fails :open(29s)
}
