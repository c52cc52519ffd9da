// Reads the trails that were saved before drops were kept.
part of trail

type TrailV1 {
  reports: List<Report> = [],
  standing: List<Report> = [],
  cleared: List<Report> = [],
  partners: List<Partner> = [],
  crowded_out: List<Report> = [],
}
  // allow(slow-guard): a trail has a few reports for each reporter.
  claim every report in @standing { @reports.has(report) }
  // allow(slow-guard): likewise.
  claim every report in @crowded_out { has_spoken_since(report, @reports) }

pub TrailV1 is store.Row

// Opens the drops that the saved reports still show, except for someone who is ashore.
fn upgraded(take saved: TrailV1) -> Trail {
  claim result.standing == (old saved).standing
  claim if is_one_agreed_transfer(result.standing)
      and (every word in result.standing { word.to is :port }) {
    result.is_ashore()
  }

  TrailV1 { reports, standing, cleared, partners, crowded_out } = take saved
  var trail = Trail { reports, standing, cleared, partners, crowded_out, drops: Drops {} }
  if trail.is_ashore() {
    trail.drops.horizon = trail.standing.map(report => report.at).max()
    return trail
  }

  known = trail.crowded_out
    + trail.known()
    + trail.partners.map(partner => partner.report)
    + trail.partners.filter_map(partner => partner.next)
  for report in known.sorted_by(report => report.at) { trail.drops.add(report) }

  // A report was forgotten once an agreed transfer was this much later.
  if known.filter(report => has_partner(report, known)).max_by(report => report.at) is some(last) {
    trail.drops.forget_until(last.at - tolerance * 2)
  }

  trail
}
