// Steps in the proofs of what `Trail.add` and `Trail.followed_by` claim.
part of trail

// ## One report

spec fn are_the_agreed(agreed: [Report], reports: [Report]) -> Bool {
  (every one in agreed { reports.has(one) }) and every a in reports {
    every b in reports {
      if is_echo(a, b) { agreed.has(a) and agreed.has(b) }
    }
  }
}

// The partner skips no report but the one that's being added.
spec fn was_true(partner: Partner, cleared: [Report], reports: [Report], added: Report) -> Bool {
  has_true_next(partner, cleared)
    and every one in reports { one == added or not skips(partner, one) }
}

// `pool` has the new report and those that it doesn't replace. If just the ones that the pool
// doesn't overtake are left standing, then all that's claimed of `standing` holds.
proof fn stands_by_the_pool(before: Trail, added: Report, after: Trail, pool: [Report]) {
  require pool.has(added), comes_from(pool, reports_and_crowded_out(before), added)
  require every one in before.reports { pool.has(one) or is_same_slot(one, added) }
  require every one in reports_and_crowded_out(after) { pool.has(one) }
  require every word in after.standing { not is_overtaken(word, pool) }
  require every one in pool { after.standing.has(one) or is_overtaken(one, pool) }
  claim not after.standing.is_empty()
  claim if every other in before.reports { other.at <= added.at } { after.standing.has(added) }
  claim after.sets_aside_only_the_overtaken(before, added)
  claim every word in after.standing { not is_overtaken(word, reports_and_crowded_out(after)) }
  claim after.lets_each_side_stand(before, added)
  claim comes_from(reports_and_crowded_out(after), reports_and_crowded_out(before), added)

  prove every word in after.standing { not is_overtaken(word, reports_and_crowded_out(after)) } by {
    stays_overtaken(word, reports_and_crowded_out(after), pool)
  }

  heard = reports_and_crowded_out(before) + [added]
  prove every one in pool { after.standing.has(one) or is_overtaken(one, heard) } by {
    stays_overtaken(one, pool, heard)
  }

  prove every word in after.reports {
    if is_last_of_its_side(word, after.reports) { after.standing.has(word) }
  } by {
    last_word_stands(word, pool, after.reports, after.standing)
  }

  prove every word in before.reports {
    if is_last_of_its_side(word, before.reports) and not is_same_side(word.by, added.by) {
      after.standing.has(word) and is_last_of_its_side(word, after.reports)
    }
  } by {
    prove pool.has(word) and is_last_of_its_side(word, pool)
    prove is_last_of_its_side(word, after.reports)
    last_word_stands(word, pool, after.reports, after.standing)
  }

  newest = pool.max_by(one => one.at) else added
  prove not is_overtaken(newest, pool)
  prove after.standing.has(newest)
}

// What `Trail.remember_agreements` needs, if it's to make nothing up and leave the partners true.
proof fn is_ready_to_remember(before: Trail, added: Report, after: Trail, reports: [Report]) {
  require comes_from(reports, before.reports, added),
    every one in after.reports { reports.has(one) }
  require after.cleared == before.cleared, after.partners == before.partners
  claim comes_from(reports, possible_partners(before), added)
  claim every one in after.reports { reports.has(one) }
  claim every one in possible_partners(after) {
    reports.has(one) or possible_partners(before).has(one)
  }

  claim if before.has_true_partners() {
    every partner in before.partners { was_true(partner, before.cleared, reports, added) }
  }
}

proof fn stays_overtaken(word: Report, some_reports: [Report], more_reports: [Report]) {
  require every report in some_reports { more_reports.has(report) }
  claim if is_overtaken(word, some_reports) { is_overtaken(word, more_reports) }
}

proof fn last_word_stands(word: Report, reports: [Report], left: [Report], standing: [Report]) {
  require reports.has(word), every one in standing { left.has(one) }
  require every one in reports { standing.has(one) or is_overtaken(one, reports) }
  claim if is_last_of_its_side(word, left) { standing.has(word) }

  side = reports.filter(one => is_same_side(one.by, word.by))
  latest = side.max_by(one => one.at) else word
  prove side.has(latest) and is_last_of_its_side(latest, reports)
  prove not is_overtaken(latest, reports)
  prove left.has(latest)
  prove if is_last_of_its_side(word, left) { is_last_of_its_side(word, reports) }
  prove if is_last_of_its_side(word, reports) { not is_overtaken(word, reports) }
}

// ## Several

// What holds once the first `done` of those reports have been added to `start`.
spec fn Trail.is_partway(self, start: Trail, reports: [Report], done: Int) -> Bool {
  heard = reports_and_crowded_out(start) + reports
  0 <= done <= reports.size
    and (every one in reports_and_crowded_out(self) { heard.has(one) })
    and (every i in 0..done {
      @standing.has(reports[i])
        or is_overtaken(reports[i], heard)
        or is_replaced(reports[i], i, reports)
    })
    and if start.is_sound() { @sums_up(all_outside_drops(start) + reports[..done]) }
}

proof fn goes_one_further(start: Trail, reports: [Report], at: Int, before: Trail, after: Trail) {
  require 0 <= at < reports.size, before.is_partway(start, reports, at)
  require after.sets_aside_only_the_overtaken(before, reports[at])
  require after.makes_nothing_up(before, reports[at])
  require if before.has_true_partners() { after.keeps_partners_true(before, reports[at]) }
  claim after.is_partway(start, reports, at + 1)

  (added, heard) = (reports[at], reports_and_crowded_out(start) + reports)
  prove every word in before.standing + [added] {
    after.standing.has(word)
      or is_overtaken(word, heard)
      or (word != added and is_same_slot(word, added))
  } by {
    stays_overtaken(word, reports_and_crowded_out(before) + [added], heard)
  }

  so_far = all_outside_drops(start) + reports[..at]
  prove if start.is_sound() { after.sums_up(so_far + [added]) } by {
    keeps_last_words(before, added, after, so_far)
  }
}
