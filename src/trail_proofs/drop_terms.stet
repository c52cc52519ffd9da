// The terms that the claims about drops use. Like those in terms.stet, they call none of the code.
part of trail

// ## The rule

// The reports among these events, except for those that were then replaced or withdrawn.
spec fn in_force(heard: [Event]) -> [Report] {
  last = heard.last() else return []
  earlier = in_force(heard[..heard.size - 1])
  match last {
    :report(added) => earlier.filter(one => not is_same_slot(one, added)) + [added]
    :withdrawal(withdrawal) => without(earlier, withdrawal)
  }
}

spec fn without(reports: [Report], withdrawal: Withdrawal) -> [Report] {
  reports.filter(one => not is_struck(one, withdrawal))
}

// The reports of a drop that, at some point, had one from the other side to match.
spec fn agreed_drops(heard: [Event]) -> [Report] {
  if heard.is_empty() { return [] }
  agreed_drops(heard[..heard.size - 1]) + matched_drops(in_force(heard))
}

// The same, except for those that have been withdrawn since they last had one.
spec fn unwithdrawn_drops(heard: [Event]) -> [Report] {
  last = heard.last() else return []
  earlier = unwithdrawn_drops(heard[..heard.size - 1])
  left = if last is :withdrawal(withdrawal) { without(earlier, withdrawal) } else { earlier }
  left + matched_drops(in_force(heard))
}

spec fn matched_drops(reports: [Report]) -> [Report] {
  reports.filter(word => is_matched_drop(word, reports))
}

spec fn is_matched_drop(word: Report, reports: [Report]) -> Bool {
  any other in reports { is_same_drop(word, other) }
}

// A skipper and a team leader have the person stepping from one boat to one turbine, at most 90
// minutes apart.
spec fn is_same_drop(word: Report, other: Report) -> Bool {
  not is_same_side(word.by, other.by)
    and word.to is :turbine(_)
    and word.from == other.from
    and word.to == other.to
    and -90m <= word.at - other.at <= 90m
}

// The report of a drop hasn't been replaced or withdrawn, and its side hasn't had the person
// leaving since.
spec fn is_left_there(word: Report, reports: [Report]) -> Bool {
  reports.has(word) and every one in reports { not is_way_off(one, word) }
}

spec fn is_way_off(report: Report, word: Report) -> Bool {
  is_same_side(report.by, word.by) and report.from == word.to and report.at > word.at
}

// Nothing arrives after a report that's dated 48 hours later. The 90 minutes cancel out, except
// where a Moment's range begins, which is long before any time that a request can give.
spec fn is_in_time(heard: [Event]) -> Bool {
  every i in 0..heard.size {
    every earlier in 0..i {
      if heard[earlier] is :report(report) { report.at - (48h + 90m) < heard[i].at() - 90m }
    }
  }
}

// ## What's kept

spec fn Drops.all(self) -> [Drop] { @open + @closed }

spec fn Drops.is_recent(self, report: Report) -> Bool {
  @horizon is not some(horizon) or horizon < report.at
}

// Any report that could match one with that time is recent too.
spec fn Drops.can_match(self, at: Moment) -> Bool {
  @horizon is not some(horizon) or horizon < at - 90m
}

spec fn Drops.holds(self, word: Report) -> Bool {
  any drop in @all() { drop.first == word or drop.second == word }
}

spec fn is_a_drop(drop: Drop) -> Bool { is_same_drop(drop.first, drop.second) }

spec fn bears_on(report: Report, drop: Drop) -> Bool {
  report == drop.first
    or report == drop.second
    or is_way_off(report, drop.first)
    or is_way_off(report, drop.second)
}

spec fn Drops.needs(self, report: Report) -> Bool {
  @is_recent(report) or any drop in @all() { bears_on(report, drop) }
}

spec fn is_at_turbine(report: Report) -> Bool {
  report.from is :turbine(_) or report.to is :turbine(_)
}

spec fn is_open_by(drop: Drop, reports: [Report]) -> Bool {
  is_left_there(drop.first, reports) or is_left_there(drop.second, reports)
}

// Each drop is in the right one of `open` and `closed`, by the reports that are kept.
spec fn Drops.is_split_correctly(self) -> Bool {
  (every drop in @open { is_open_by(drop, @reports) })
    and every drop in @closed { not is_open_by(drop, @reports) }
}

// The report of a drop was taken back so long ago that only a late report could undo that.
spec fn Drops.is_long_over(self, word: Report, reports: [Report]) -> Bool {
  not @is_recent(word)
    and (not reports.has(word)
      or any one in reports { is_way_off(one, word) and not @is_recent(one) })
}

spec fn Drops.accounts_for(self, word: Report, reports: [Report]) -> Bool {
  @holds(word) or @is_long_over(word, reports)
}

// ## Adding a report

spec fn with_added(reports: [Report], added: Report) -> [Report] {
  reports.filter(one => not is_same_slot(one, added))
    + if is_at_turbine(added) { [added] } else { [] }
}

spec fn Drops.is_new_drop(self, drop: Drop, added: Report) -> Bool {
  is_a_drop(drop) and drop.second == added and @is_recent(drop.first) and @is_recent(added)
}

// What adding a report does. It keeps all that's needed, makes nothing up, forgets a drop only when
// both its reports are long over, and leaves out no new agreement.
spec fn Drops.follows(self, before: Drops, added: Report) -> Bool {
  heard = with_added(before.reports, added)
  @horizon == max(before.horizon else (added.at - (48h + 90m)), added.at - (48h + 90m))
    and (if before.is_split_correctly() { @is_split_correctly() })
    and (every word in @withdrawn { before.withdrawn.has(word) and word != added })
    and (every one in @reports { heard.has(one) })
    and (every one in heard {
      if @needs(one) { @reports.has(one) }
    })
    and (every drop in @all() {
      before.all().has(drop) or (before.is_new_drop(drop, added) and heard.has(drop.first))
    })
    and (every drop in before.all() {
      @all().has(drop) or (@is_long_over(drop.first, heard) and @is_long_over(drop.second, heard))
    })
    and every other in heard {
      if before.is_new_drop(Drop { first: other, second: added }, added) {
        @accounts_for(other, heard) and @accounts_for(added, heard)
      }
    }
}

// ## Withdrawing one

// It strikes out just that report, and forgets a drop only when both its reports are withdrawn.
spec fn Drops.follows_withdrawal(self, before: Drops, withdrawal: Withdrawal) -> Bool {
  @horizon == before.horizon
    and @reports == without(before.reports, withdrawal)
    and @is_split_correctly()
    and (every word in @withdrawn { before.withdrawn.has(word) or is_struck(word, withdrawal) })
    and (every drop in @all() { before.all().has(drop) })
    and every drop in before.all() {
      @all().has(drop) or (@withdrawn.has(drop.first) and @withdrawn.has(drop.second))
    }
}
