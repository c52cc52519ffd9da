// Steps in the proof of what `Trail.add` claims.
part of trail

spec fn are_the_agreed(agreed: [Report], reports: [Report]) -> Bool {
  (every one in agreed { reports.has(one) }) and every a in reports {
    every b in reports {
      if is_echo(a, b) { agreed.has(a) and agreed.has(b) }
    }
  }
}

// The partner skips no report but the one that's being added.
spec fn was_true(partner: Partner, cleared: [Report], reports: [Report], added: Report) -> Bool {
  has_true_next(partner, cleared)
    and every one in reports { one == added or not skips(partner, one) }
}

proof fn stays_overtaken(word: Report, some_reports: [Report], more_reports: [Report]) {
  require every report in some_reports { more_reports.has(report) }
  claim if is_overtaken(word, some_reports) { is_overtaken(word, more_reports) }
}

proof fn last_word_stands(word: Report, reports: [Report], left: [Report], standing: [Report]) {
  require reports.has(word), every one in standing { left.has(one) }
  require every one in reports { standing.has(one) or is_overtaken(one, reports) }
  claim if is_last_of_its_side(word, left) { standing.has(word) }

  side = reports.filter(one => is_same_side(one.by, word.by))
  latest = side.max_by(one => one.at) else word
  prove side.has(latest) and is_last_of_its_side(latest, reports)
  prove not is_overtaken(latest, reports)
  prove left.has(latest)
  prove if is_last_of_its_side(word, left) { is_last_of_its_side(word, reports) }
  prove if is_last_of_its_side(word, reports) { not is_overtaken(word, reports) }
}
