// The reports about one technician, and where they put that person.
//
// Radio links are patchy, so reports come late, twice and out of order. What counts is therefore
// the time that each one gives for its transfer, and never when it arrived.
import server/store
import ./name { Name }
import ./site { Place }

// Two reports can be of the same transfer if their times differ by no more than this.
const tolerance = 10m

// Bounds a trail while one side is silent. Older reports could only have been matched by late ones.
const max_reports_per_reporter = 16

pub type Reporter = skipper(boat: Name) | leader(name: Name)

pub data Report { by: Reporter, at: Moment, from: Place, to: Place }

pub type Whereabouts = confirmed(Place) | unconfirmed(possible: List<Place>)

pub type Trail {
  // The reports that may still matter, which are those from around the last agreed transfer on.
  reports: List<Report> = [],
  // Each reporter's last word, unless a transfer that both sides agree on has overtaken it.
  pub readonly standing: List<Report> = [],
}

pub Trail is store.Row

pub fn Trail.new() -> Trail { Trail {} }

// Whether a skipper and a team leader are describing the same transfer.
fn agree(a: Report, b: Report) -> Bool {
  (a.by is :skipper(_)) != (b.by is :skipper(_))
    and is_same_move(a, b)
    and (a.at - b.at).abs() <= tolerance
}

fn is_same_move(a: Report, b: Report) -> Bool { a.from == b.from and a.to == b.to }

fn has_partner(report: Report, reports: [Report]) -> Bool {
  reports.any(other => agree(report, other))
}

// ## Adding a report

// A report with the same reporter and time as an earlier one replaces it. So sending one again is
// harmless, and a slip can be corrected.
pub fn Trail.add(edit self, report: Report) {
  var reports = @reports.filter(other => other.by != report.by or other.at != report.at)
  reports.push(report)
  agreed = reports.filter(one => has_partner(one, reports))
  @reports = reports.filter(one => still_matters(one, reports, agreed))
  @standing = @reports.filter(one => is_standing(one, reports, agreed))
}

fn still_matters(report: Report, reports: [Report], agreed: [Report]) -> Bool {
  reports.count(other => supersedes(other, report)) < max_reports_per_reporter
    and not both_sides(agreed, other => other.at - report.at > tolerance)
}

// Close to an agreed transfer, another report may be a rival account of it, as when two skippers
// both have the person aboard. So it's overtaken only if it leads up to that transfer.
fn is_standing(report: Report, reports: [Report], agreed: [Report]) -> Bool {
  not reports.any(other => supersedes(other, report))
    and not both_sides(agreed, other => other.at > report.at and other.from == report.to)
}

fn supersedes(later: Report, earlier: Report) -> Bool {
  later.by == earlier.by and later.at > earlier.at
}

// Whether both sides' reports of some transfer pass the test.
fn both_sides(agreed: [Report], passes: fn(Report) -> Bool) -> Bool {
  agreed.any(a => passes(a) and agreed.any(b => passes(b) and agree(a, b)))
}

// ## Reading it

pub fn Trail.whereabouts(self) -> Whereabouts {
  first = @standing.first() else return :confirmed(:port)
  if @standing.all(report => is_same_move(report, first) and has_partner(report, @standing)) {
    return :confirmed(first.to)
  }

  // A transfer that only one side has reported may not have happened.
  var possible = List<Place>()
  for report in @standing {
    possible.push_unique(report.to)
    if not has_partner(report, @standing) { possible.push_unique(report.from) }
  }

  :unconfirmed(possible.sorted_by(place => place.label()))
}

pub fn Trail.is_ashore(self) -> Bool { @whereabouts() is :confirmed(:port) }
