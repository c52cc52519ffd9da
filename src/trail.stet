// The reports about one technician, and where they put that person.
//
// Radio links are patchy, so reports come late, twice and out of order. What counts is therefore
// the time that each one gives for its transfer, and never when it arrived.
//
// The server runs this file and the first four parts. Those in trail_proofs/ hold the terms that
// the claims use and their proofs, and rules.stet there says what the claims come to.
part trail_drops, trail_history, trail_upgrade, trail_withdrawal
part trail_proofs/rules, trail_proofs/terms, trail_proofs/drop_terms
part trail_proofs/adding, trail_proofs/drops, trail_proofs/last_words

import server/store
import ./name { Name }
import ./site { Place }

// Two reports can be of the same transfer if their times differ by no more than this.
const tolerance = 10m

// Bounds a trail while one side is silent. Older reports could only have been matched by late ones.
const max_reports_per_reporter = 16

pub type Reporter = skipper(boat: Name) | leader(name: Name)

pub data Report { by: Reporter, at: Moment, from: Place, to: Place }

// The other side's report of a transfer, and its sender's next one by the times given.
data Partner { report: Report, next: Report? }

pub type Whereabouts = confirmed(Place) | unconfirmed(possible: List<Place>)

pub fn Whereabouts.places(self) -> List<Place> {
  // The plan goes by just the places that a person's line lists.
  claim if self is :confirmed(place) { result == [place] }
  claim if self is :unconfirmed(possible) { result == possible }

  match self {
    :confirmed(place) => [place]
    :unconfirmed(possible) => possible
  }
}

pub type Trail {
  // The reports that may still matter, which are those from around the last agreed transfer on.
  reports: List<Report> = [],
  // Each reporter's last word, unless a transfer that both sides agree on has overtaken it.
  pub readonly standing: List<Report> = [],
  // These two only remember that a standing report was agreed. They confirm and overtake nothing.
  // `cleared` has left `reports`, but is recent enough to be the partner of one that hasn't.
  cleared: List<Report> = [],
  // A partner for each standing report, which lasts however many more reports its sender makes.
  partners: List<Partner> = [],
  // Agreed reports that have left `reports` only because their senders made so many more. Their
  // agreements still clear other reports, and still show that the person came back to a place.
  crowded_out: List<Report> = [],
  // Unlike the lists above, these aren't cleared by a later agreed transfer.
  drops: Drops = Drops {},
}
  // allow(slow-guard): a trail has a few reports for each reporter.
  claim every report in @standing { @reports.has(report) }
  // allow(slow-guard): likewise.
  claim every report in @crowded_out { has_spoken_since(report, @reports) }

pub Trail is store.Row {
  version = 3
  fn upgrade(take old: TrailV2) -> Trail { with_drops_matched_again(old) }
}

pub fn Trail.new() -> Trail {
  claim possible_partners(result).is_empty()
    and reports_and_crowded_out(result).is_empty()
    and result.has_true_partners()
  claim result.drops == Drops {} and all_outside_drops(result).is_empty()

  Trail {}
}

// Whether a skipper and a team leader are describing the same transfer.
fn agree(a: Report, b: Report) -> Bool {
  claim result == is_echo(a, b)

  agree_within(a, b, tolerance)
}

fn agree_within(a: Report, b: Report, gap: Duration) -> Bool {
  (a.by is :skipper(_)) != (b.by is :skipper(_))
    and is_same_move(a, b)
    and (a.at - b.at).abs() <= gap
}

fn is_same_move(a: Report, b: Report) -> Bool { a.from == b.from and a.to == b.to }

fn has_partner(report: Report, reports: [Report]) -> Bool {
  reports.any(other => agree(report, other))
}

// ## Adding a report

// A report with the same reporter and time as an earlier one replaces it. So sending one again is
// harmless, and a slip can be corrected.
pub fn Trail.add(edit self, report: Report) {
  // Someone who has been reported never goes back to having no reports, which would mean ashore.
  claim not @standing.is_empty()

  // The newest report is always heard.
  claim if every other in old @reports { other.at <= report.at } { @standing.has(report) }

  // A report stands until its sender speaks again or an agreed transfer clears it, and no longer.
  claim @sets_aside_only_the_overtaken(old self, report)
  claim every word in @standing { not is_overtaken(word, reports_and_crowded_out(self)) }

  // Each side's latest word stands, whatever the other side says.
  claim @lets_each_side_stand(old self, report)

  // No report is made up, and none is remembered once it's been replaced.
  claim @makes_nothing_up(old self, report)
  claim if (old self).has_true_partners() { @keeps_partners_true(old self, report) }

  // The drops hear every report. trail_proofs/rules says what that comes to.
  claim @drops.follows(old @drops, report)

  var reports = @reports.filter(other => not replaces(report, other))
  reports.push(report)
  pool = @crowded_out.filter(other => not replaces(report, other)) + reports
  agreed = pool.filter(one => has_partner(one, pool))
  @reports = reports.filter(one => still_matters(one, pool, agreed, tolerance))
  @standing = @reports.filter(one => is_standing(one, pool, agreed))
  @crowded_out = agreed.filter(one => {
    is_crowded_out(one, @reports) and still_matters(one, agreed, agreed, tolerance)
  })

  prove are_the_agreed(agreed, pool)
  proof stands_by_the_pool(old self, report, self, pool)
  proof is_ready_to_remember(old self, report, self, reports)
  @remember_agreements(report, reports, agreed)
  @drops.add(report)
}

// The trail once those have been added too, in that order.
fn Trail.followed_by(self, reports: [Report]) -> Trail {
  claim result.has_heard(reports, reports_and_crowded_out(self))
  claim every one in reports_and_crowded_out(result) {
    reports_and_crowded_out(self).has(one) or reports.has(one)
  }

  claim result.standing.is_empty() == (@standing.is_empty() and reports.is_empty())
  claim if @has_true_partners() { result.has_true_partners() }
  claim if @is_sound() { result.sums_up(all_outside_drops(self) + reports) }

  var trail = copy self
  for at, report in reports {
    // The prover can find this, but it's why the claims hold.
    invariant trail.is_partway(self, reports, at)

    spec before = trail
    trail.add(report)
    proof goes_one_further(self, reports, at, before, trail)
  }

  trail
}

fn still_matters(report: Report, reports: [Report], agreed: [Report], window: Duration) -> Bool {
  require window >= tolerance
  claim if every one in agreed { reports.has(one) } { result or is_overtaken(report, reports) }
  claim if result and window == 10m and are_the_agreed(agreed, reports) {
    not is_long_past(report, reports)
  }

  not is_crowded_out(report, reports)
    and not both_sides(agreed, other => other.at - report.at > window)
}

fn is_crowded_out(report: Report, reports: [Report]) -> Bool {
  claim if result { has_spoken_since(report, reports) }

  reports.count(other => supersedes(other, report)) >= max_reports_per_reporter
}

// Close to an agreed transfer, another report may be a rival account of it, as when two skippers
// both have the person aboard. So it's overtaken only if it leads up to that transfer.
fn is_standing(report: Report, reports: [Report], agreed: [Report]) -> Bool {
  claim if are_the_agreed(agreed, reports) {
    result == not (has_spoken_since(report, reports) or leads_up(report, reports))
  }

  not reports.any(other => supersedes(other, report))
    and not both_sides(agreed, other => other.at > report.at and other.from == report.to)
}

fn replaces(newer: Report, older: Report) -> Bool { newer.by == older.by and newer.at == older.at }

fn supersedes(later: Report, earlier: Report) -> Bool {
  later.by == earlier.by and later.at > earlier.at
}

// Whether both sides' reports of some transfer pass the test.
fn both_sides(agreed: [Report], passes: fn(Report) -> Bool) -> Bool {
  agreed.any(a => passes(a) and agreed.any(b => passes(b) and agree(a, b)))
}

// ## Agreements that outlast a report

// Brings `cleared` and `partners` up to date. `reports` has the new report, and all that it ousted.
fn Trail.remember_agreements(edit self, report: Report, reports: [Report], agreed: [Report]) {
  claim @reports == old @reports and @standing == old @standing
  claim @crowded_out == old @crowded_out and @drops == old @drops
  claim every one in possible_partners(self) {
    reports.has(one)
      or @reports.has(one)
      or one == report
      or (possible_partners(old self).has(one) and not is_same_slot(one, report))
  }

  spec were_true = (every one in old @reports { reports.has(one) })
    and every partner in old @partners { was_true(partner, old @cleared, reports, report) }
  claim if were_true { @has_true_partners() }
  claim if were_true {
    every partner in @partners {
      partner.next is not some(next)
        or next == report
        or reports.has(next)
        or (old self).still_has(next, report)
    }
  }

  // A standing report may be `tolerance` older than an agreed one, and its partner as much again.
  matchable = @cleared.filter(other => not replaces(report, other)) + reports
  @cleared = matchable.filter(one => {
    not @reports.has(one) and still_matters(one, matchable, agreed, tolerance * 2)
  })

  @partners = @partners.filter_map(partner => partner.after(report))
  spec so_far = self
  @partners = @standing.filter_map(word => {
    @partners_of(word).max_by(partner => (partner.is_upheld(), partner.report.at))
  })

  prove if were_true {
    every one in @cleared + @reports { matchable.has(one) }
  }

  prove if were_true { so_far.has_true_partners() }
  prove every one in possible_partners(so_far) {
    reports.has(one)
      or @reports.has(one)
      or one == report
      or (possible_partners(old self).has(one) and not is_same_slot(one, report))
  }
}

// A next report that starts anywhere else may be a correction.
fn Partner.is_upheld(self) -> Bool { @next is not some(next) or next.from == @report.to }

// Returns none if the new report corrects the partner's own.
fn Partner.after(self, report: Report) -> Partner? {
  claim if result is some(partner) and has_true_next(self, []) {
    has_true_next(partner, [report]) and every one: Report {
      if skips(partner, one) { skips(self, one) }
    }
  }

  claim if result is some(partner) and partner.next is some(next) and has_true_next(self, []) {
    next == report or (@next == next and not replaces(report, next))
  }

  if replaces(report, @report) and report != @report { return none }
  is_next = supersedes(report, @report) and (@next is not some(next) or report.at <= next.at)
  if is_next { Partner { ..self, next: report } } else { self }
}

// The partners of `word` that no longer stand.
fn Trail.partners_of(self, word: Report) -> List<Partner> {
  claim every partner in result {
    is_echo(word, partner.report) and possible_partners(self).has(partner.report)
  }

  claim if @is_left_behind(word) {
    has_partner(word, @standing) or any partner in result { partner.is_upheld() }
  }

  claim if @has_true_partners() {
    every partner in result { has_true_next(partner, @cleared + @reports) }
  }

  claim every partner in result { not @has_undone(partner.report) }
  claim every partner in result {
    @partners.has(partner)
      or ((@cleared + @reports).has(partner.report)
        and (partner.next is not some(next) or (@cleared + @reports).has(next)))
  }

  matches = @cleared.filter(one => agree(word, one)) + @reports.filter(one => agree(word, one))
  found =
    matches.map(report => Partner { report, next: next_after(report, @reports_and_cleared()) })
  prove every one in @cleared + @reports {
    if is_echo(word, one) { matches.has(one) }
  }

  partners = @partners.filter(partner => agree(word, partner.report))
    + found.filter(partner => not @standing.has(partner.report))

  // Once both sides have the person back where the transfer began, leaving again is a new transfer.
  partners.filter(partner => not @returns_after(partner.report))
}

fn next_after(report: Report, reports: [Report]) -> Report? {
  claim if goes_on_from(report, reports) { result is some(next) and next.from == report.to }
  claim has_true_next(Partner { report, next: result }, reports)

  reports.filter(other => supersedes(other, report)).min_by(other => other.at)
}

fn Trail.returns_after(self, report: Report) -> Bool {
  claim result == @has_undone(report)

  both_sides(
    @crowded_out + @reports_and_cleared(),
    other => other.at > report.at and other.to == report.from,
  )
}

// Those in which a standing report's partner, and its sender's next report, are looked for.
fn Trail.reports_and_cleared(self) -> List<Report> { @cleared + @reports }

// Every report that the trail still has, apart from its drops'. Some may be there twice.
fn Trail.reports_outside_drops(self) -> List<Report> {
  claim result == all_outside_drops(self)

  @crowded_out
    + @reports_and_cleared()
    + @partners.map(partner => partner.report)
    + @partners.filter_map(partner => partner.next)
}

fn Trail.is_agreed(self, word: Report) -> Bool {
  claim if result {
    any other in possible_partners(self) { is_echo(word, other) }
  }

  claim if result and @has_true_partners() { @is_still_matched(word) }
  claim if @is_left_behind(word) { result }

  has_partner(word, @standing) or @partners_of(word).any(partner => partner.is_upheld())
}

// ## Reading it

pub fn Trail.whereabouts(self) -> Whereabouts {
  // An open drop lists its turbine, and no other place. So it keeps no seat on its boat.
  claim every place: Place {
    result.places().has(place)
      == (@by_standing_reports().places().has(place) or @has_open_drop_at(place))
  }

  // No place where a reporter has left the person is ruled out.
  claim every report in @standing { result.places().has(report.to) }

  // Nobody is confirmed at one place while a drop is open at another.
  claim (result is :confirmed(_)) == @is_beyond_doubt()
  claim if result is :confirmed(place) { place == (@standing.first()?.to else :port) }

  reported = @by_standing_reports()
  var possible = reported.places()
  if @drops.open.all(drop => possible.has(drop.turbine())) { return reported }

  for drop in @drops.open { possible.push_unique(drop.turbine()) }
  :unconfirmed(possible.sorted_by(place => place.label()))
}

// The reports that show why each place is listed. A drop's may include one that was replaced, but
// not one that was withdrawn.
pub fn Trail.reasons(self) -> List<Report> {
  claim every word in @standing { result.has(word) }
  claim every drop in @drops.open {
    @by_standing_reports().places().has(drop.first.to)
      or every word in [drop.first, drop.second] { result.has(word) or @drops.withdrawn.has(word) }
  }

  claim every word in result {
    @standing.has(word)
      or (not @drops.withdrawn.has(word)
        and any drop in @drops.open { word == drop.first or word == drop.second })
  }

  explained = @by_standing_reports().places()
  var reports = copy @standing
  for drop in @drops.open {
    if not explained.has(drop.turbine()) {
      if not @drops.withdrawn.has(drop.first) { reports.push_unique(drop.first) }
      if not @drops.withdrawn.has(drop.second) { reports.push_unique(drop.second) }
    }
  }

  reports
}

// The best account of how the person came to that turbine, if there's one. A skipper's comes before
// a team leader's, since one clock puts all of a boat's drops in their true order.
pub fn Trail.drop_on(self, turbine: Place) -> Report? {
  open = @drops.open.filter(drop => drop.turbine() == turbine)
  accounts = if open.is_empty() {
    @reports.filter(report => report.to == turbine)
  } else {
    open.map(drop => drop.first) + open.map(drop => drop.second)
  }

  accounts.max_by(report => (report.by is :skipper(_), report.at))
}

// Where the person would be if no drop were open.
fn Trail.by_standing_reports(self) -> Whereabouts {
  // It takes both sides to confirm a place, and any other account leaves it unconfirmed.
  claim (result is :confirmed(_)) == is_one_agreed_transfer(@standing)
  claim if result is :confirmed(place) { place == (@standing.first()?.to else :port) }

  // Two reports that match, with no others, do confirm it.
  claim if @standing is [a, b] and a.by is :skipper(_) and b.by is :leader(_) {
    (result is :confirmed(_)) == (a.from == b.from and a.to == b.to and -10m <= a.at - b.at <= 10m)
  }

  // No place where a reporter has left the person is ruled out.
  claim every report in @standing { result.places().has(report.to) }

  // Nobody is looked for at a place only because they were there before a transfer that's agreed.
  claim if result is :unconfirmed(possible) {
    every place in possible {
      any word in @standing {
        word.to == place or (word.from == place and not @is_left_behind(word))
      }
    }
  }

  // One side's word never rules out the place where a transfer began.
  claim every word in @standing {
    result.places().has(word.from) or any other in possible_partners(self) { is_echo(word, other) }
  }

  // Nor does a match that its sender may have corrected, or one from before the person came back.
  claim if @has_true_partners() {
    every word in @standing { result.places().has(word.from) or @is_still_matched(word) }
  }

  first = @standing.first() else return :confirmed(:port)
  if @standing.all(report => is_same_move(report, first) and has_partner(report, @standing)) {
    return :confirmed(first.to)
  }

  // A transfer that only one side has reported may not have happened.
  var possible = List<Place>()
  for report in @standing {
    possible.push_unique(report.to)
    if not @is_agreed(report) { possible.push_unique(report.from) }
  }

  :unconfirmed(possible.sorted_by(place => place.label()))
}

pub fn Trail.is_ashore(self) -> Bool { @whereabouts() is :confirmed(:port) }
