// The board that every screen is sent. One task makes it, so no two screens can be given different
// plans, and a screen that falls behind skips to the latest.
import cores
import tasks
import ./edition { Edition }
import ./plan { Plan }
import ./state { database }

// Time alone can put someone at risk, and a screen needs to tell a quiet day from a dead link.
const refresh_period = 10s

// Lets a burst of reports share one board.
const min_gap = 200ms

pub const published = tasks.Notify.new()

pub shared port Bulletin = Latest { publish, edition }

pub type Latest { current: Edition? = none }

pub fn Latest.new() -> Latest { Latest {} }

fn Latest.publish(edit self, take edition: Edition) {
  @current = edition
  published.wake_all()
}

fn Latest.edition(self) -> Edition? { @current }

// Runs until it's canceled. A panic here stops the server, which is safer than a frozen board.
pub fn keep_publishing() {
  var earlier = Plan {}, number = 0
  loop {
    state = database.state()
    (situation, revision, now) = (state.situation(), state.revision, Clock.now())
    number += 1
    (next, made) =
      cores.compute(() => Edition.make(situation, now, earlier, number, revision)) else return
    Bulletin.publish(next)
    earlier = made

    if tasks.sleep(min_gap) is not :woke { return }
    news = database.watch(saved => saved.revision != revision) catch e {
      panic("can't watch the saved data: {e}")
    }

    _ = news.key.wait_until(refresh_period - min_gap, () => news.is_due())
    if tasks.is_canceled() { return }
  }
}

// The latest board, if it's a later one than that.
pub fn newer_than(number: Int) -> Edition? {
  edition = try Bulletin.edition()
  if edition.number > number { edition } else { none }
}

// Waits for a board that has every change saved so far. Returns none if the task is canceled.
pub fn up_to_date() -> Edition? {
  revision = database.state().revision
  is_ready = published.wait_until(forever, () => {
    Bulletin.edition() is some(edition) and edition.revision >= revision
  })

  if is_ready { Bulletin.edition() } else { none }
}
