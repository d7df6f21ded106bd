// Runs README.md's settings for a rate, and its reading.
import local/breaker { Rates }
INCLUDE declarations

INCLUDE tested_settings

fn main() {
  INCLUDE rates
  if settings != from_readme { panic("tests/readme_figures.tests has other settings") }
  var payments = Breaker<Reply>.new(judge, settings)
  for reply in [Reply.paid, :declined, :unavailable] {
    payments.record(payments.ask(Clock.monotonic()), reply, Clock.monotonic())
  }

  INCLUDE reading
}
