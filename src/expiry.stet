// Has a manual release's end saved at its UNTIL, without waiting for a report or a decision.
import logging
import tasks
import ./engine
import ./manual { Release }

// It's how soon a new release, or a change of date, is noticed.
const look_interval = 1s

// Runs until it's canceled.
pub fn run() {
  var watched: Release? = none, has_expired = false
  loop {
    left = watched.map(release => release.until - Clock.now()) else look_interval
    pause = if has_expired { look_interval } else { min(max(left, 0s), look_interval) }
    if tasks.sleep(pause) is not :woke { return }

    // This is remembered until it's saved, in case the date is set back while the disk is failing.
    has_expired = has_expired or (watched is some(release) and release.until <= Clock.now())
    if has_expired and watched is some(release) {
      engine.expire(release) catch e {
        logging.error("a manual release's end can't be saved", [("reason", "{e}")])
        continue
      }
    }

    has_expired = false
    watched = engine.saved_release() catch _ { watched }
  }
}
