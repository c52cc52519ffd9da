// Strikes out a report, and works the trail out again from the others in its history.
part of trail

pub data Withdrawal { by: Reporter, at: Moment }

fn Withdrawal.is_of(self, report: Report) -> Bool { report.by == @by and report.at == @at }

// What came of a withdrawal, and the word for it in the reply.
pub table Verdict | word: Str {
  withdrawn       | "withdrawn"
  no_such_report  | "none"
  too_old         | "too-old"
}

// Any report that this one replaced goes too, or sending the withdrawal twice would strike out a
// second report.
pub fn Trail.withdraw(edit self, edit history: History, withdrawal: Withdrawal) -> Verdict {
  claim if result is not :withdrawn { self == old self and history == old history }
  claim if result is :withdrawn { @is_rid_of(withdrawal) }

  // The sender is told that there's no such report just when none is held.
  claim (result is :no_such_report) == not is_held(withdrawal, old history, old @drops)

  // A recent report can be withdrawn, unless its sender gave the same time in an older one.
  claim if (any one in (old history).recent { is_struck(one, withdrawal) })
      and every one in (old history).fixed + (old history).settled.reports {
        not is_struck(one, withdrawal)
      } {
    result is :withdrawn
  }

  // The other recent reports are all kept. Each stands, unless those that are left set it aside.
  claim if result is :withdrawn {
    history.recent == (old history).recent.filter(one => not is_struck(one, withdrawal))
      and @has_heard(history.recent, reports_and_crowded_out(history.settled))
      and every one in reports_and_crowded_out(history.settled) { not is_struck(one, withdrawal) }
  }

  claim if result is :withdrawn { @standing.is_empty() == history.is_empty() }
  claim if result is :withdrawn and (old history).settled.has_true_partners() {
    @has_true_partners() and history.settled.has_true_partners()
  }

  // The other side's last word stays.
  claim if result is :withdrawn and (old history).settled.is_sound() {
    @is_in_step_with(history)
      and keeps_other_side((old history).everything(), history.everything(), withdrawal)
  }

  // The drops hear every withdrawal. trail_proofs/rules says what that comes to.
  claim if result is :withdrawn { @drops.follows_withdrawal(old @drops, withdrawal) }

  // An agreed drop is listed unless, by the reports that are left, each side has taken it back.
  spec left = (old @drops).reports.filter(one => not is_struck(one, withdrawal))
  claim if result is :withdrawn {
    every drop in (old @drops).all() {
      if is_open_by(drop, left) { @whereabouts().places().has(drop.first.to) }
    }
  }

  is_in_history = history.reports().any(one => withdrawal.is_of(one))
  if not is_in_history and not @drops.has_report_for(withdrawal) { return :no_such_report }
  if history.must_keep().any(one => withdrawal.is_of(one)) { return :too_old }

  history.withdraw(withdrawal)
  @drops.withdraw(withdrawal)
  self = Trail { ..history.settled.followed_by(history.recent), drops: @drops }
  :withdrawn
}
