// The drops on turbines that both sides have agreed on, and which of them are still open.
//
// The rest of a trail lets a later agreed transfer clear what came before it. A reused list looks
// just like such a transfer, so a drop is kept apart until each side has taken it back.
part of trail

// Bounds a trail over the years. A report that's dated this long before one that has already
// arrived can still close a drop, but may not open one.
const max_delay = 48h

// Two reports of a drop can be this far apart, which covers a clock that's left on summer time.
// They confirm nothing unless they're within `tolerance`.
const drop_tolerance = 90m

// A late report's partner may be dated that much earlier again.
const memory = max_delay + drop_tolerance

// The two sides' reports of one transfer from a boat to a turbine, in the order of arrival.
data Drop { first: Report, second: Report }

data Drops {
  // The reports of stepping on or off a turbine that haven't been replaced or withdrawn, and that
  // either are recent or bear on one of the drops.
  reports: List<Report> = [],
  open: List<Drop> = [],
  // One of these opens again if a report that took it back is replaced or withdrawn, or if one of
  // its own reports is sent again after being replaced or withdrawn.
  closed: List<Drop> = [],
  // Reports up to this time may have been forgotten. A drop from then would seem never to have been
  // taken back, so repeating it mustn't open it.
  horizon: Moment? = none,
  // The drops' own reports that their senders have withdrawn, and haven't sent again.
  withdrawn: List<Report> = [],
}

fn Drops.add(edit self, report: Report) {
  claim @follows(old self, report)

  // A repeat of a drop's report counts too, since it undoes any correction of it.
  may_reopen = @reports.any(other => replaces(report, other)) or @has_drop_with(report)
  @reports.retain(other => not replaces(report, other))
  @withdrawn.retain(other => other != report)
  if report.from is :turbine(_) or report.to is :turbine(_) { @reports.push(report) }

  spec agreed = @new_drops(report)
  var in_doubt = @open + @new_drops(report)
  if may_reopen { in_doubt.append(replace(edit @closed, [])) }
  @open = in_doubt.filter(drop => not drop.is_closed_by(@reports))
  @closed.append(in_doubt.filter(drop => drop.is_closed_by(@reports)))
  spec split = self
  @forget_until(report.at - memory)

  prove if (old self).is_split_correctly() { split.is_split_correctly() }
  prove every drop in (old self).all() { split.all().has(drop) }
  prove every drop in agreed { split.all().has(drop) }
  prove if (old self).holds(report) or not agreed.is_empty() { split.holds(report) } by {
    prove agreed.is_empty() or (split.all().has(agreed[0]) and agreed[0].second == report)
  }

  spec heard = with_added(old @reports, report)
  prove split.reports == heard
  prove every other in heard {
    if (old self).is_new_drop(Drop { first: other, second: report }, report) {
      split.holds(other) and split.holds(report)
    }
  }

  prove every drop in split.all() {
    @all().has(drop) or (@is_long_over(drop.first, heard) and @is_long_over(drop.second, heard))
  }

  prove every word in heard {
    if split.holds(word) { @accounts_for(word, heard) }
  }
}

// Like a correction, this takes back only its sender's word. If a drop lasted just while both its
// reports did, one side could take someone off a turbine alone.
fn Drops.withdraw(edit self, withdrawal: Withdrawal) {
  claim @follows_withdrawal(old self, withdrawal)
  claim every drop in (old self).all() { @open.has(drop) or not is_open_by(drop, @reports) }
  claim every drop in @all() {
    every word in [drop.first, drop.second] {
      @withdrawn.has(word) == (is_struck(word, withdrawal) or (old @withdrawn).has(word))
    }
  }

  @reports.retain(report => not withdrawal.is_of(report))
  @withdrawn = @agreed_reports().filter(word => withdrawal.is_of(word) or @withdrawn.has(word))
  drops = @open + @closed
  @open = drops.filter(drop => not drop.is_closed_by(@reports))
  @closed = drops.filter(drop => drop.is_closed_by(@reports))

  // If both its reports have been withdrawn, it has to be agreed afresh.
  @closed.retain(drop => not (@withdrawn.has(drop.first) and @withdrawn.has(drop.second)))
}

fn Drops.has_report_for(self, withdrawal: Withdrawal) -> Bool {
  @reports.any(report => withdrawal.is_of(report))
    or @agreed_reports().any(word => withdrawal.is_of(word) and not @withdrawn.has(word))
}

fn Drops.agreed_reports(self) -> List<Report> {
  drops = @open + @closed
  drops.map(drop => drop.first) + drops.map(drop => drop.second)
}

// A report is taken back whatever its partner, so each needs to be in only one drop.
fn Drops.new_drops(self, report: Report) -> List<Drop> {
  claim every drop in result { @is_new_drop(drop, report) and @reports.has(drop.first) }
  claim every other in @reports {
    if @is_new_drop(Drop { first: other, second: report }, report) {
      (@holds(other) or any drop in result { drop.first == other })
        and (@holds(report) or not result.is_empty())
    }
  }

  if report.to is not :turbine(_) or not is_after(report.at, @horizon) { return [] }

  matches = @reports.filter(
    other => agree_within(other, report, drop_tolerance) and is_after(other.at, @horizon)
  )
  var partners = matches.filter(other => not @has_drop_with(other))
  if partners.is_empty() and not @has_drop_with(report) { partners.extend(matches.first_items(1)) }
  partners.map(other => Drop { first: other, second: report })
}

fn Drops.has_drop_with(self, report: Report) -> Bool {
  claim result == @holds(report)

  @open.any(drop => drop.has(report)) or @closed.any(drop => drop.has(report))
}

// Keeps every open drop, and every closed one that a recent correction could open again.
fn Drops.forget_until(edit self, moment: Moment) {
  claim @horizon == max(old @horizon else moment, moment)
  claim @withdrawn == old @withdrawn
  claim @open == old @open and every drop in @closed { (old @closed).has(drop) }
  claim every drop in old @closed {
    @closed.has(drop)
      or (@is_long_over(drop.first, old @reports) and @is_long_over(drop.second, old @reports))
  }

  claim every one in @reports { (old @reports).has(one) }
  claim every one in old @reports {
    if @is_recent(one) or any drop in @all() { bears_on(one, drop) } { @reports.has(one) }
  }

  claim if (old self).is_split_correctly() { @is_split_correctly() }

  if is_after(moment, @horizon) { @horizon = moment }
  horizon = @horizon
  stale = @reports.filter(report => not is_after(report.at, horizon))
  @closed.retain(drop => {
    is_after(max(drop.first.at, drop.second.at), horizon) or not drop.is_closed_by(stale)
  })

  @reports.retain(report => {
    is_after(report.at, horizon)
      or @open.any(drop => drop.depends_on(report))
      or @closed.any(drop => drop.depends_on(report))
  })
}

fn is_after(moment: Moment, horizon: Moment?) -> Bool {
  horizon is not some(limit) or moment > limit
}

fn Drop.has(self, report: Report) -> Bool { @first == report or @second == report }

fn Drop.turbine(self) -> Place { @first.to }

fn Drop.depends_on(self, report: Report) -> Bool {
  claim result == bears_on(report, self)

  @has(report) or leaves_after(report, @first) or leaves_after(report, @second)
}

fn Drop.is_closed_by(self, reports: [Report]) -> Bool {
  claim result == not is_open_by(self, reports)

  is_taken_back(@first, reports) and is_taken_back(@second, reports)
}

// A report of a drop is missing from `reports` only if its sender has replaced or withdrawn it.
fn is_taken_back(word: Report, reports: [Report]) -> Bool {
  reports.any(other => leaves_after(other, word)) or not reports.has(word)
}

// Whether the side that reported a drop has the person leaving that turbine later.
fn leaves_after(report: Report, word: Report) -> Bool {
  report.at > word.at
    and report.from == word.to
    and (report.by is :skipper(_)) == (word.by is :skipper(_))
}
