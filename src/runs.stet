// When the sender runs: at 00:00 UTC each day, and then once every `send_every`.
import ./caps { Period }

// Whether the period is a whole number of minutes that divides 24 hours evenly.
pub fn divides_day(period: Period) -> Bool {
  period.length % 1m == 0s and 24h % period.length == 0s
}

// With no period, the sender can send at any moment.
pub spec fn is_run(send_every: Period?, at: Moment) -> Bool {
  period = send_every else return true
  at.micros().floor_mod(24 * 60 * 60 * 1_000_000) % period.length.micros() == 0
}

// Returns none if the sender runs at `at`. Otherwise it returns the next run.
pub fn idle_until(send_every: Period?, at: Moment) -> Moment? {
  claim (result is none) == is_run(send_every, at)
  claim if result is some(end) {
    at <= end and every t: Moment {
      if at <= t < end { not is_run(send_every, t) }
    }
  }

  // A search always moves on, unless no moment is later.
  claim if result is some(end) { at < end or at + 1us == at }

  period = try send_every
  since_midnight = at.micros().floor_mod(24h.micros()) * 1us
  since_run = since_midnight % period.length
  if since_run == 0s { return none }
  at + min(period.length - since_run, 24h - since_midnight)
}
