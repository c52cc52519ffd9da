// Reads the trails that earlier builds saved. One from before drops were kept goes through both
// upgrades, `with_drops_from_reports` and then `with_drops_matched_again`.
part of trail

// ## From when a drop's two reports had to be within ten minutes

type TrailV2 {
  reports: List<Report> = [],
  standing: List<Report> = [],
  cleared: List<Report> = [],
  partners: List<Partner> = [],
  crowded_out: List<Report> = [],
  drops: Drops = Drops {},
}
  // allow(slow-guard): a trail has a few reports for each reporter.
  claim every report in @standing { @reports.has(report) }
  // allow(slow-guard): likewise.
  claim every report in @crowded_out { has_spoken_since(report, @reports) }

pub TrailV2 is store.Row {
  version = 2
  fn upgrade(take old: TrailV1) -> TrailV2 { TrailV2.of(with_drops_from_reports(old)) }
}

fn TrailV2.of(take trail: Trail) -> TrailV2 {
  claim result.standing == (old trail).standing and result.drops == (old trail).drops

  Trail { reports, standing, cleared, partners, crowded_out, drops } = take trail
  TrailV2 { reports, standing, cleared, partners, crowded_out, drops }
}

// Opens the drops whose reports were too far apart then, except for someone who is ashore.
fn with_drops_matched_again(take saved: TrailV2) -> Trail {
  claim result.standing == (old saved).standing
  claim if is_one_agreed_transfer(result.standing)
      and (every word in result.standing { word.to is :port })
      and (old saved).drops.open.is_empty() {
    result.is_ashore()
  }

  TrailV2 { reports, standing, cleared, partners, crowded_out, drops } = take saved
  var trail = Trail { reports, standing, cleared, partners, crowded_out, drops }
  if trail.is_ashore() { return trail }

  for report in copy trail.drops.reports { trail.drops.add(report) }
  trail
}

// ## From before drops were kept

type TrailV1 {
  reports: List<Report> = [],
  standing: List<Report> = [],
  cleared: List<Report> = [],
  partners: List<Partner> = [],
  crowded_out: List<Report> = [],
}
  // allow(slow-guard): a trail has a few reports for each reporter.
  claim every report in @standing { @reports.has(report) }
  // allow(slow-guard): likewise.
  claim every report in @crowded_out { has_spoken_since(report, @reports) }

pub TrailV1 is store.Row

// Opens the drops that the saved reports still show, except for someone who is ashore.
fn with_drops_from_reports(take saved: TrailV1) -> Trail {
  claim result.standing == (old saved).standing
  claim if is_one_agreed_transfer(result.standing)
      and (every word in result.standing { word.to is :port }) {
    result.is_ashore() and result.drops.open.is_empty()
  }

  TrailV1 { reports, standing, cleared, partners, crowded_out } = take saved
  var trail = Trail { reports, standing, cleared, partners, crowded_out, drops: Drops {} }
  if trail.is_ashore() {
    trail.drops.horizon = trail.standing.map(report => report.at).max()
    return trail
  }

  heard = trail.reports_outside_drops()
  for report in heard.sorted_by(report => report.at) { trail.drops.add(report) }

  // A report was forgotten once an agreed transfer was this much later.
  if heard.filter(report => has_partner(report, heard)).max_by(report => report.at) is some(last) {
    trail.drops.forget_until(last.at - tolerance * 2)
  }

  trail
}
