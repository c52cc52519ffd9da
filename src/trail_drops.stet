// The drops on turbines that both sides have agreed on, and which of them are still open.
//
// The rest of a trail lets a later agreed transfer clear what came before it. A reused list looks
// just like such a transfer, so a drop is kept apart until each side has taken it back.
part of trail

// The two sides' reports of one transfer from a boat to a turbine, in the order of arrival.
data Drop { first: Report, second: Report }

data Drops {
  // The reports of stepping on or off a turbine, except for those that were replaced.
  reports: List<Report> = [],
  open: List<Drop> = [],
  // One of these opens again if a report that took it back is replaced.
  closed: List<Drop> = [],
}

fn Drops.add(edit self, report: Report) {
  @reports.retain(other => not replaces(report, other))
  if report.from is :turbine(_) or report.to is :turbine(_) { @reports.push(report) }

  var drops = @open + @closed
  for other in @reports {
    // A report is taken back whatever its partner, so it needs to be in only one drop.
    if report.to is :turbine(_)
        and agree(other, report)
        and not (is_in_a_drop(report, drops) and is_in_a_drop(other, drops)) {
      drops.push(Drop { first: other, second: report })
    }
  }

  @open = drops.filter(drop => not drop.is_closed_by(@reports))
  @closed = drops.filter(drop => drop.is_closed_by(@reports))
}

fn is_in_a_drop(report: Report, drops: [Drop]) -> Bool { drops.any(drop => drop.has(report)) }

fn Drop.has(self, report: Report) -> Bool { @first == report or @second == report }

fn Drop.turbine(self) -> Place { @first.to }

fn Drop.is_closed_by(self, reports: [Report]) -> Bool {
  is_taken_back(@first, reports) and is_taken_back(@second, reports)
}

// A report of a drop is missing from `reports` only if its sender has replaced it.
fn is_taken_back(word: Report, reports: [Report]) -> Bool {
  reports.any(other => leaves_after(other, word)) or not reports.has(word)
}

// Whether the side that reported a drop has the person leaving that turbine later.
fn leaves_after(report: Report, word: Report) -> Bool {
  report.at > word.at
    and report.from == word.to
    and (report.by is :skipper(_)) == (word.by is :skipper(_))
}
