// How long a link waits after each of its failures in a row.
import backoff
import ./link { Link }
import ./picture { Outcome }

// A satellite try that sends a piece uses the allowance even if it fails. Its waits double up to
// this, with no jitter to shorten them, so an hour has at most 20 such tries.
const max_costly_wait = 5m

pub type Retries {
  link: Link,
  usual_waits: backoff.Backoff,
  pub readonly failures: Size = 0,  // since the link's last answer
  costly_failures: Size = 0,        // those of them that used the allowance
}

pub fn Retries.new(link: Link) -> Retries {
  usual_waits = backoff.Backoff.new(max_attempts: Int.max_value(), first_delay: 1s, max_delay: 30s)
  Retries { link, usual_waits }
}

// Counts a try that got no answer, and returns the wait before the next.
pub fn Retries.add_failure(edit self, outcome: Outcome) -> Duration {
  @failures += 1
  usual = @usual_waits.next_delay()
  if @link is :phone or outcome is :aborted { return usual }
  @costly_failures += 1
  backoff.delay_after(@costly_failures, 1s, max_costly_wait)
}

pub fn Retries.reset(edit self) {
  (@failures, @costly_failures) = (0, 0)
  @usual_waits.reset()
}
