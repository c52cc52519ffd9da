// A trail forgets what later reports have overtaken, which is just what withdrawing one of those
// has to bring back. So a history is kept beside it, which histories.stet saves.
part of trail

// Bounds a history over the years, and the work of a withdrawal. An ordinary day has eight.
const max_recent_reports = 64

// Adding `recent` to `settled` gives the person's trail, apart from its drops.
pub type History {
  settled: Trail,
  // In the order of arrival, with those that were replaced.
  recent: List<Report> = [],
  // These can't be withdrawn, since each is the last sign of reports that `settled` has forgotten.
  fixed: List<Report> = [],
}

pub History is store.Row

// Begins at that trail, which is empty unless it was saved before histories were kept.
pub fn History.new(trail: Trail) -> History {
  History { settled: Trail { ..trail, drops: Drops {} } }
}

pub fn History.is_empty(self) -> Bool { @settled.standing.is_empty() and @recent.is_empty() }

pub fn History.add(edit self, report: Report) {
  claim if (old @settled).is_sound() {
    @settled.is_sound() and have_same_last_words(@everything(), (old self).everything() + [report])
  }

  // Of a run of repeats, the first and the last are enough. So they can't use up the history.
  if @recent.filter(one => replaces(report, one)).last_items(2) == [report, report] {
    at = @recent.find_last_where(one => one == report) else panic("it has two")
    proof ignores_a_repeat(all_outside_drops(@settled), @recent, at, report)
    _ = @recent.remove(at)
  }

  @recent.push(report)
  if @recent.size > max_recent_reports {
    spec before = self
    oldest = @recent.remove(0)
    @settled.add(oldest)
    @settled.drops = Drops {}
    prove if before.settled.is_sound() {
      @settled.is_sound() and have_same_last_words(@everything(), before.everything())
    } by {
      keeps_last_words(before.settled, oldest, @settled, all_outside_drops(before.settled))
      stands_in(@settled, all_outside_drops(before.settled) + [oldest], @recent)
    }
  }
}

fn History.reports(self) -> List<Report> { @settled.reports_outside_drops() + @recent }

// Sixteen reports may have crowded out earlier ones, so the first of them stays too.
fn History.must_keep(self) -> List<Report> {
  reports = @settled.reports
  @fixed + reports.filter(one => {
    reports.count(other => supersedes(other, one)) == max_reports_per_reporter - 1
  })
}

fn History.withdraw(edit self, withdrawal: Withdrawal) {
  claim @recent == (old @recent).filter(one => not is_struck(one, withdrawal))
  claim every one in reports_and_crowded_out(@settled) { not is_struck(one, withdrawal) }
  claim if (old @settled).has_true_partners() { @settled.has_true_partners() }
  claim if (old @settled).is_sound() {
    @settled.is_sound() and keeps_other_side((old self).everything(), @everything(), withdrawal)
  }

  prove if @settled.is_sound() {
    keeps_other_side(
      @everything(),
      all_outside_drops(@settled) + without(@recent, withdrawal),
      withdrawal,
    )
  } by {
    spares_other_side(@settled, all_outside_drops(@settled), @recent, withdrawal)
  }

  @recent.retain(one => not withdrawal.is_of(one))
  settled = @settled.reports_outside_drops()
  if not settled.any(one => withdrawal.is_of(one)) { return }

  // If both reports of an agreed transfer went, nothing would show where the person was before it.
  reports = @settled.crowded_out + @settled.reports
  staying = @must_keep() + reports.filter(one => {
    reports.any(other => withdrawal.is_of(other) and may_have_agreed(one, other))
  })

  @fixed = settled.filter(one => staying.any(other => replaces(one, other)))
  others = settled.filter(one => not withdrawal.is_of(one)).sorted_by(one => one.at)
  @settled = Trail { ..Trail().followed_by(others), drops: Drops {} }
  proof stands_in(@settled, others, @recent)
  prove if (old @settled).is_sound() {
    keeps_other_side((old self).everything(), others + @recent, withdrawal)
  } by {
    spares_other_side(old @settled, others, old @recent, withdrawal)
  }
}

// Their places aren't compared, since one of them may have been corrected after they agreed.
fn may_have_agreed(a: Report, b: Report) -> Bool {
  agree(a, Report { ..b, from: a.from, to: a.to })
}
