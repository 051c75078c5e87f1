// Whether samples can be saved, for /healthz. The store doesn't say, so this keeps making trial
// saves of its own, and also hears of each sample that the store refuses.
import error
import tasks
import server/http
import server/rules
import ./state { database }

const trial_period = 5s

// A trial that has taken this long counts as failed.
const trial_patience = 15s

// A refusal can have a cause that trials miss, such as a damaged row, so it counts for this long.
const refusal_lasts = 15s

// More than any sample's save takes, with its resizes, its links and its idempotency key.
const full_trial_bytes = 16_384

pub locked port Saving = Signs { is_possible, begin_trial, end_trial, note_refusal }

pub type Signs {
  last_trial_passed: Bool = false,
  trial_began_at: MonotonicTime? = none,
  refused_at: MonotonicTime? = none,
}

pub fn Signs.new() -> Signs { Signs {} }

fn Signs.is_possible(self, now: MonotonicTime) -> Bool {
  is_stalled = @trial_began_at is some(began) and now - began >= trial_patience
  was_refused = @refused_at is some(refused) and now - refused < refusal_lasts
  @last_trial_passed and not is_stalled and not was_refused
}

// A trial that was stopped before its end still counts as under way.
fn Signs.begin_trial(edit self, now: MonotonicTime) { @trial_began_at = @trial_began_at else now }

fn Signs.end_trial(edit self, passed: Bool) {
  @last_trial_passed = passed
  @trial_began_at = none
}

fn Signs.note_refusal(edit self, now: MonotonicTime) { @refused_at = now }

pub fn add_routes(edit router: http.Router<Text>) {
  router.health("/healthz", () => Saving.is_possible(Clock.monotonic()))
  router.background(() => {
    while tasks.sleep(trial_period) is :woke and not http.is_stopping() {
      http.finish_before_shutdown(make_trial)
    }
  })
}

// A small trial can fit where a sample doesn't, so only a full one can show that saving works
// again.
pub fn make_trial() {
  now = Clock.monotonic()
  size = if Saving.is_possible(now) { 0 } else { full_trial_bytes }
  Saving.begin_trial(now)
  database.change(rules.no_caller(), (state, tx) => state.save_trial(tx.now, size)) catch e {
    Log.line("samples can't be saved, since a trial save failed: {e}")
    return Saving.end_trial(false)
  }

  Saving.end_trial(true)
}

// Counts a sample's failed write, unless the request itself was at fault.
pub fn note_failed_sample(failure: error.Error) {
  if failure.status >= 500 { Saving.note_refusal(Clock.monotonic()) }
}
