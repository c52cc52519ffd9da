// Why one side can't move anyone, even by withdrawing: the other side's last word always stands.
// A withdrawal works the trail out again from its history, so those words are followed in both.
part of trail

// ## Terms

// No report from its side has a later time, and none that comes after it replaces it.
spec fn is_last_word(word: Report, reports: [Report]) -> Bool {
  is_last_of_its_side(word, reports) and is_unreplaced(word, reports)
}

spec fn is_unreplaced(word: Report, reports: [Report]) -> Bool {
  claim if result { reports.has(word) }
  claim if reports.has(word) and is_alone_in_its_slot(word, reports) { result }

  last = reports.last() else return false
  if is_same_slot(last, word) {
    last == word
  } else {
    is_unreplaced(word, reports[..reports.size - 1])
  }
}

spec fn is_alone_in_its_slot(word: Report, reports: [Report]) -> Bool {
  every one in reports { one == word or not is_same_slot(one, word) }
}

spec fn have_same_last_words(some_reports: [Report], others: [Report]) -> Bool {
  every word: Report {
    is_last_word(word, some_reports) == is_last_word(word, others)
  }
}

spec fn History.everything(self) -> [Report] { all_outside_drops(@settled) + @recent }

// The last words of those reports stand, and the trail has nothing later from either side.
spec fn Trail.has_last_words_of(self, reports: [Report]) -> Bool {
  @has_true_partners()
    and (every word in reports {
      if is_last_word(word, reports) { @standing.has(word) }
    })
    and every one in all_outside_drops(self) {
      any word in reports { is_same_side(word.by, one.by) and one.at <= word.at }
    }
}

// Nor does it have any that isn't among them, or that was replaced.
spec fn Trail.sums_up(self, reports: [Report]) -> Bool {
  @has_last_words_of(reports)
    and every one in all_outside_drops(self) { is_unreplaced(one, reports) }
}

spec fn Trail.is_sound(self) -> Bool { @sums_up(all_outside_drops(self)) }

spec fn Trail.is_in_step_with(self, history: History) -> Bool {
  history.settled.is_sound() and @has_last_words_of(history.everything())
}

// The part of what `Trail.add` claims that matters here.
spec fn Trail.follows(self, before: Trail, added: Report) -> Bool {
  @sets_aside_only_the_overtaken(before, added)
    and @makes_nothing_up(before, added)
    and @keeps_partners_true(before, added)
}

// ## Lists of reports

proof fn unreplaced_in_two(word: Report, first: [Report], second: [Report]) {
  decreases second.size

  spec is_in_second = any one in second { is_same_slot(one, word) }
  claim is_unreplaced(word, first + second)
    == is_unreplaced(word, if is_in_second { second } else { first })

  if second.is_empty() { return }
  shorter = second[..second.size - 1]
  unreplaced_in_two(word, first, shorter)
}

proof fn one_in_a_slot(word: Report, other: Report, reports: [Report]) {
  decreases reports.size
  claim if is_unreplaced(word, reports) and is_unreplaced(other, reports) {
    word == other or not is_same_slot(word, other)
  }

  if not reports.is_empty() { one_in_a_slot(word, other, reports[..reports.size - 1]) }
}

proof fn unreplaced_without(word: Report, reports: [Report], withdrawal: Withdrawal) {
  decreases reports.size
  claim if not is_struck(word, withdrawal) {
    is_unreplaced(word, without(reports, withdrawal)) == is_unreplaced(word, reports)
  }

  last = reports.last() else return
  earlier = reports[..reports.size - 1]
  prove reports == earlier + [last]
  unreplaced_without(word, earlier, withdrawal)
  unreplaced_in_two(word, without(earlier, withdrawal), without([last], withdrawal))
}

proof fn has_a_last_word(by: Reporter, reports: [Report]) {
  decreases reports.size
  claim if any one in reports { is_same_side(one.by, by) } {
    any word in reports { is_same_side(word.by, by) and is_last_word(word, reports) }
  }

  last = reports.last() else return
  earlier = reports[..reports.size - 1]
  prove reports == earlier + [last]
  has_a_last_word(by, earlier)
  unreplaced_in_two(last, earlier, [last])
  prove every word in earlier {
    if is_last_word(word, earlier) and is_same_side(word.by, by) {
      is_last_word(word, reports) or (is_same_side(last.by, by) and is_last_word(last, reports))
    }
  } by {
    unreplaced_in_two(word, earlier, [last])
  }
}

// ## Trails

proof fn keeps_last_words(before: Trail, added: Report, after: Trail, reports: [Report]) {
  require after.follows(before, added), before.has_last_words_of(reports)
  claim after.has_last_words_of(reports + [added])
  claim if before.sums_up(reports) { after.sums_up(reports + [added]) }

  prove every one in all_outside_drops(after) {
    one == added or (all_outside_drops(before).has(one) and not is_same_slot(one, added))
  }

  prove every word in reports + [added] {
    if is_last_word(word, reports + [added]) { after.standing.has(word) }
  } by {
    prove is_last_of_its_side(word, reports_and_crowded_out(before) + [added])
  }
}

proof fn has_no_replaced_report(trail: Trail, reports: [Report]) {
  require trail.sums_up(reports)

  spec own = all_outside_drops(trail)
  claim every one in own { is_alone_in_its_slot(one, own) } by {
    prove every other in own { other == one or not is_same_slot(other, one) } by {
      one_in_a_slot(one, other, reports)
    }
  }
}

// A trail can stand in for the reports that it sums up, whatever comes after them.
proof fn stands_in(trail: Trail, reports: [Report], later: [Report]) {
  require trail.sums_up(reports)
  claim trail.is_sound()
  claim have_same_last_words(all_outside_drops(trail) + later, reports + later)

  own = all_outside_drops(trail)
  has_no_replaced_report(trail, reports)
  prove every one in reports {
    any word in own { is_same_side(word.by, one.by) and one.at <= word.at }
  } by {
    has_a_last_word(one.by, reports)
  }

  prove every word: Report {
    is_last_word(word, own + later) == is_last_word(word, reports + later)
  } by {
    prove if is_last_word(word, reports) { is_unreplaced(word, own) } by {
      prove trail.standing.has(word)
      prove own.has(word)
    }

    unreplaced_in_two(word, own, later)
  }
}

proof fn has_last_words_of_both(trail: Trail, reports: [Report], others: [Report]) {
  require trail.has_last_words_of(reports), have_same_last_words(others, reports)
  claim trail.has_last_words_of(others)

  prove every one in reports {
    any word in others { is_same_side(word.by, one.by) and one.at <= word.at }
  } by {
    has_a_last_word(one.by, reports)
  }
}

// ## Histories

// Taking out a report changes no last word, if it's then sent again.
proof fn ignores_a_repeat(settled: [Report], recent: [Report], at: Int, added: Report) {
  require 0 <= at < recent.size, recent[at] == added

  claim have_same_last_words(
    settled + (recent[..at] + recent[at + 1..]) + [added],
    settled + recent + [added],
  )

  (first, rest) = (settled + recent[..at], recent[at + 1..] + [added])
  prove settled + (recent[..at] + recent[at + 1..]) + [added] == first + rest
  prove every word: Report {
    is_last_word(word, first + rest) == is_last_word(word, first + [added] + rest)
  } by {
    unreplaced_in_two(word, first, rest)
  }
}

// The last words of the side that didn't make the withdrawal are still last words.
spec fn keeps_other_side(before: [Report], after: [Report], withdrawal: Withdrawal) -> Bool {
  every word: Report {
    if is_last_word(word, before) and not is_same_side(word.by, withdrawal.by) {
      is_last_word(word, after)
    }
  }
}

// `others` has the settled reports that are left, in any order.
proof fn spares_other_side(
  settled: Trail,
  others: [Report],
  recent: [Report],
  withdrawal: Withdrawal,
) {
  require settled.is_sound(), every one in others { all_outside_drops(settled).has(one) }
  require every one in all_outside_drops(settled) { others.has(one) or is_struck(one, withdrawal) }
  claim keeps_other_side(
    all_outside_drops(settled) + recent,
    others + without(recent, withdrawal),
    withdrawal,
  )

  (own, left) = (all_outside_drops(settled), without(recent, withdrawal))
  has_no_replaced_report(settled, own)
  prove every word: Report {
    if is_last_word(word, own + recent) and not is_same_side(word.by, withdrawal.by) {
      is_last_word(word, others + left)
    }
  } by {
    unreplaced_in_two(word, own, recent)
    unreplaced_in_two(word, others, left)
    unreplaced_without(word, recent, withdrawal)
    prove if own.has(word) {
      is_alone_in_its_slot(word, others) and is_unreplaced(word, others)
    }
  }
}
