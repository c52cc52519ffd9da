// The drops on turbines that both sides have agreed on, and which of them are still open.
//
// The rest of a trail lets a later agreed transfer clear what came before it. A reused list looks
// just like such a transfer, so a drop is kept apart until each side has taken it back.
part of trail

// Bounds a trail over the years. A report that's dated this long before one that has already
// arrived can still close a drop, but may not open one.
const max_delay = 48h

// A late report's partner may be dated that much earlier again.
const memory = max_delay + tolerance

// The two sides' reports of one transfer from a boat to a turbine, in the order of arrival.
data Drop { first: Report, second: Report }

data Drops {
  // The reports of stepping on or off a turbine that haven't been replaced, and that either are
  // recent or bear on one of the drops.
  reports: List<Report> = [],
  open: List<Drop> = [],
  // One of these opens again if a report that took it back is replaced.
  closed: List<Drop> = [],
  // Reports up to this time may have been forgotten. A drop from then would seem never to have been
  // taken back, so repeating it mustn't open it.
  horizon: Moment? = none,
}

fn Drops.add(edit self, report: Report) {
  // A repeat of a drop's report counts too, since it undoes any correction of it.
  may_reopen = @reports.any(other => replaces(report, other)) or @has_drop_with(report)
  @reports.retain(other => not replaces(report, other))
  if report.from is :turbine(_) or report.to is :turbine(_) { @reports.push(report) }

  var in_doubt = @open + @new_drops(report)
  if may_reopen { in_doubt.append(replace(edit @closed, [])) }
  @open = in_doubt.filter(drop => not drop.is_closed_by(@reports))
  @closed.append(in_doubt.filter(drop => drop.is_closed_by(@reports)))
  @forget_until(report.at - memory)
}

// A report is taken back whatever its partner, so each needs to be in only one drop.
fn Drops.new_drops(self, report: Report) -> List<Drop> {
  if report.to is not :turbine(_) or not is_after(report.at, @horizon) { return [] }

  matches = @reports.filter(other => agree(other, report) and is_after(other.at, @horizon))
  var partners = matches.filter(other => not @has_drop_with(other))
  if partners.is_empty() and not @has_drop_with(report) { partners.extend(matches.first_items(1)) }
  partners.map(other => Drop { first: other, second: report })
}

fn Drops.has_drop_with(self, report: Report) -> Bool {
  @open.any(drop => drop.has(report)) or @closed.any(drop => drop.has(report))
}

// Keeps every open drop, and every closed one that a recent correction could open again.
fn Drops.forget_until(edit self, moment: Moment) {
  if is_after(moment, @horizon) { @horizon = moment }
  horizon = @horizon
  stale = @reports.filter(report => not is_after(report.at, horizon))
  @closed.retain(drop => {
    is_after(max(drop.first.at, drop.second.at), horizon) or not drop.is_closed_by(stale)
  })

  @reports.retain(report => {
    is_after(report.at, horizon)
      or @open.any(drop => drop.depends_on(report))
      or @closed.any(drop => drop.depends_on(report))
  })
}

fn is_after(moment: Moment, horizon: Moment?) -> Bool {
  horizon is not some(limit) or moment > limit
}

fn Drop.has(self, report: Report) -> Bool { @first == report or @second == report }

fn Drop.turbine(self) -> Place { @first.to }

fn Drop.depends_on(self, report: Report) -> Bool {
  @has(report) or leaves_after(report, @first) or leaves_after(report, @second)
}

fn Drop.is_closed_by(self, reports: [Report]) -> Bool {
  is_taken_back(@first, reports) and is_taken_back(@second, reports)
}

// A report of a drop is missing from `reports` only if its sender has replaced it.
fn is_taken_back(word: Report, reports: [Report]) -> Bool {
  reports.any(other => leaves_after(other, word)) or not reports.has(word)
}

// Whether the side that reported a drop has the person leaving that turbine later.
fn leaves_after(report: Report, word: Report) -> Bool {
  report.at > word.at
    and report.from == word.to
    and (report.by is :skipper(_)) == (word.by is :skipper(_))
}
