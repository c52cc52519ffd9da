// Strikes out a report, and works the trail out again from the others.
//
// A trail forgets what later reports have overtaken, which is just what withdrawing one of those
// has to bring back. So a history is kept beside it.
part of trail

// Bounds a history over the years, and the work of a withdrawal. An ordinary day has eight.
const max_recent_reports = 64

pub data Withdrawal { by: Reporter, at: Moment }

fn Withdrawal.is_of(self, report: Report) -> Bool { report.by == @by and report.at == @at }

// Adding `recent` to `settled` gives the person's trail, apart from its drops.
pub type History {
  settled: Trail,
  // In the order of arrival, with those that were replaced.
  recent: List<Report> = [],
}

// Begins at that trail, which is empty unless it was saved before histories were kept.
pub fn History.new(trail: Trail) -> History {
  History { settled: Trail { ..trail, drops: Drops {} } }
}

pub fn History.add(edit self, report: Report) {
  // Of a run of repeats, the first and the last are enough. So they can't use up the history.
  if @recent.filter(one => replaces(report, one)).last_items(2) == [report, report] {
    _ = @recent.remove(@recent.find_last_where(one => one == report) else panic("it has two"))
  }

  @recent.push(report)
  if @recent.size > max_recent_reports {
    @settled.add(@recent.remove(0))
    @settled.drops = Drops {}
  }
}

// Returns false, and changes nothing, if there's no such report. Any that it replaced goes too, or
// sending the withdrawal twice would strike out a second report.
pub fn Trail.withdraw(edit self, edit history: History, withdrawal: Withdrawal) -> Bool {
  if not history.recent.any(one => withdrawal.is_of(one)) { return false }

  history.recent.retain(one => not withdrawal.is_of(one))
  @drops.withdraw(withdrawal)
  self = Trail { ..history.settled.followed_by(history.recent), drops: @drops }
  true
}

fn Trail.followed_by(self, reports: [Report]) -> Trail {
  var trail = copy self
  for report in reports { trail.add(report) }
  trail
}
