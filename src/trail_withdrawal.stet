// Strikes out a report, and works the trail out again from the others.
//
// A trail forgets what later reports have overtaken, which is just what withdrawing one of those
// has to bring back. So a history is kept beside it.
part of trail

// Bounds a history over the years, and the work of a withdrawal. An ordinary day has eight.
const max_recent_reports = 64

pub data Withdrawal { by: Reporter, at: Moment }

fn Withdrawal.is_of(self, report: Report) -> Bool { report.by == @by and report.at == @at }

// What came of a withdrawal, and the word for it in the reply.
pub table Verdict | word: Str {
  withdrawn       | "withdrawn"
  no_such_report  | "none"
  too_old         | "too-old"
}

// Adding `recent` to `settled` gives the person's trail, apart from its drops.
pub type History {
  settled: Trail,
  // In the order of arrival, with those that were replaced.
  recent: List<Report> = [],
  // These can't be withdrawn, since each is the last sign of reports that `settled` has forgotten.
  fixed: List<Report> = [],
}

pub History is store.Row

// Begins at that trail, which is empty unless it was saved before histories were kept.
pub fn History.new(trail: Trail) -> History {
  History { settled: Trail { ..trail, drops: Drops {} } }
}

pub fn History.is_empty(self) -> Bool { @settled.standing.is_empty() and @recent.is_empty() }

pub fn History.add(edit self, report: Report) {
  claim if (old @settled).is_sound() {
    @settled.is_sound() and have_same_last_words(@everything(), (old self).everything() + [report])
  }

  // Of a run of repeats, the first and the last are enough. So they can't use up the history.
  if @recent.filter(one => replaces(report, one)).last_items(2) == [report, report] {
    at = @recent.find_last_where(one => one == report) else panic("it has two")
    proof ignores_a_repeat(everything_in(@settled), @recent, at, report)
    _ = @recent.remove(at)
  }

  @recent.push(report)
  if @recent.size > max_recent_reports {
    spec before = self
    oldest = @recent.remove(0)
    @settled.add(oldest)
    @settled.drops = Drops {}
    prove if before.settled.is_sound() {
      @settled.is_sound() and have_same_last_words(@everything(), before.everything())
    } by {
      keeps_last_words(before.settled, oldest, @settled, everything_in(before.settled))
      stands_in(@settled, everything_in(before.settled) + [oldest], @recent)
    }
  }
}

// Any report that this one replaced goes too, or sending the withdrawal twice would strike out a
// second report.
pub fn Trail.withdraw(edit self, edit history: History, withdrawal: Withdrawal) -> Verdict {
  claim if result is not :withdrawn { self == old self and history == old history }
  claim if result is :withdrawn { @is_rid_of(withdrawal) }

  // The sender is told that there's no such report just when none is held.
  claim (result is :no_such_report) == not is_held(withdrawal, old history, old @drops)

  // A recent report can be withdrawn, unless its sender gave the same time in an older one.
  claim if (any one in (old history).recent { is_struck(one, withdrawal) })
      and every one in (old history).fixed + (old history).settled.reports {
        not is_struck(one, withdrawal)
      } {
    result is :withdrawn
  }

  // The other recent reports are all kept. Each stands, unless those that are left set it aside.
  claim if result is :withdrawn {
    history.recent == (old history).recent.filter(one => not is_struck(one, withdrawal))
      and @has_heard(history.recent, kept(history.settled))
      and every one in kept(history.settled) { not is_struck(one, withdrawal) }
  }

  claim if result is :withdrawn { @standing.is_empty() == history.is_empty() }
  claim if result is :withdrawn and (old history).settled.has_true_partners() {
    @has_true_partners() and history.settled.has_true_partners()
  }

  // The other side's last word stays.
  claim if result is :withdrawn and (old history).settled.is_sound() {
    @is_in_step_with(history)
      and keeps_other_side((old history).everything(), history.everything(), withdrawal)
  }

  // The drops hear every withdrawal. trail_proofs/rules says what that comes to.
  claim if result is :withdrawn { @drops.follows_withdrawal(old @drops, withdrawal) }

  // An agreed drop is listed unless, by the reports that are left, each side has taken it back.
  spec left = (old @drops).reports.filter(one => not is_struck(one, withdrawal))
  claim if result is :withdrawn {
    every drop in (old @drops).all() {
      if is_open_by(drop, left) { @whereabouts().places().has(drop.first.to) }
    }
  }

  is_in_history = history.reports().any(one => withdrawal.is_of(one))
  if not is_in_history and not @drops.has_report_for(withdrawal) { return :no_such_report }
  if history.must_keep().any(one => withdrawal.is_of(one)) { return :too_old }

  history.withdraw(withdrawal)
  @drops.withdraw(withdrawal)
  self = Trail { ..history.settled.followed_by(history.recent), drops: @drops }
  :withdrawn
}

fn History.reports(self) -> List<Report> { @settled.all_reports() + @recent }

// Sixteen reports may have crowded out earlier ones, so the first of them stays too.
fn History.must_keep(self) -> List<Report> {
  reports = @settled.reports
  @fixed + reports.filter(one => {
    reports.count(other => supersedes(other, one)) == max_reports_per_reporter - 1
  })
}

fn History.withdraw(edit self, withdrawal: Withdrawal) {
  claim @recent == (old @recent).filter(one => not is_struck(one, withdrawal))
  claim every one in kept(@settled) { not is_struck(one, withdrawal) }
  claim if (old @settled).has_true_partners() { @settled.has_true_partners() }
  claim if (old @settled).is_sound() {
    @settled.is_sound() and keeps_other_side((old self).everything(), @everything(), withdrawal)
  }

  prove if @settled.is_sound() {
    keeps_other_side(
      @everything(),
      everything_in(@settled) + without(@recent, withdrawal),
      withdrawal,
    )
  } by {
    spares_other_side(@settled, everything_in(@settled), @recent, withdrawal)
  }

  @recent.retain(one => not withdrawal.is_of(one))
  settled = @settled.all_reports()
  if not settled.any(one => withdrawal.is_of(one)) { return }

  // If both reports of an agreed transfer went, nothing would show where the person was before it.
  reports = @settled.crowded_out + @settled.reports
  staying = @must_keep() + reports.filter(one => {
    reports.any(other => withdrawal.is_of(other) and may_have_agreed(one, other))
  })

  @fixed = settled.filter(one => staying.any(other => replaces(one, other)))
  others = settled.filter(one => not withdrawal.is_of(one)).sorted_by(one => one.at)
  @settled = Trail { ..Trail().followed_by(others), drops: Drops {} }
  proof stands_in(@settled, others, @recent)
  prove if (old @settled).is_sound() {
    keeps_other_side((old self).everything(), others + @recent, withdrawal)
  } by {
    spares_other_side(old @settled, others, old @recent, withdrawal)
  }
}

// Their places aren't compared, since one of them may have been corrected after they agreed.
fn may_have_agreed(a: Report, b: Report) -> Bool {
  agree(a, Report { ..b, from: a.from, to: a.to })
}

// Every report that the trail still has, apart from its drops'. Some may be there twice.
fn Trail.all_reports(self) -> List<Report> {
  @crowded_out
    + @known()
    + @partners.map(partner => partner.report)
    + @partners.filter_map(partner => partner.next)
}

fn Trail.followed_by(self, reports: [Report]) -> Trail {
  claim result.has_heard(reports, kept(self))
  claim every one in kept(result) { kept(self).has(one) or reports.has(one) }
  claim result.standing.is_empty() == (@standing.is_empty() and reports.is_empty())
  claim if @has_true_partners() { result.has_true_partners() }
  claim if @is_sound() { result.sums_up(everything_in(self) + reports) }

  spec heard = kept(self) + reports
  var trail = copy self
  for at, report in reports {
    invariant every one in kept(trail) { heard.has(one) }
    invariant if @is_sound() { trail.sums_up(everything_in(self) + reports[..at]) }

    spec before = trail
    trail.add(report)
    prove every word in before.standing + [report] {
      trail.standing.has(word)
        or is_overtaken(word, heard)
        or (word != report and word.by == report.by and word.at == report.at)
    } by {
      stays_overtaken(word, kept(before) + [report], heard)
    }

    spec so_far = everything_in(self) + reports[..at]
    prove if @is_sound() { trail.sums_up(so_far + [report]) } by {
      keeps_last_words(before, report, trail, so_far)
    }
  }

  trail
}
