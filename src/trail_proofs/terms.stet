// The terms that a trail's claims use. They're kept apart from the code that they judge, and call
// none of it, so that one slip can't change both.
part of trail

// ## Agreement

// One is a skipper's and one a team leader's, of the same transfer, at most ten minutes apart.
spec fn is_echo(word: Report, other: Report) -> Bool {
  (word.by is :leader(_)) == (other.by is :skipper(_))
    and word.from == other.from
    and word.to == other.to
    and -10m <= word.at - other.at <= 10m
}

// They all give the same transfer, and each is within ten minutes of one from the other side.
// That holds too of someone who has never been reported, and so is in port.
pub spec fn is_one_agreed_transfer(words: [Report]) -> Bool {
  every word in words {
    word.from == words[0].from
      and word.to == words[0].to
      and any other in words { is_echo(word, other) }
  }
}

spec fn is_same_side(a: Reporter, b: Reporter) -> Bool { (a is :skipper(_)) == (b is :skipper(_)) }

// The standing reports are of one agreed transfer, and no drop is open anywhere else.
pub spec fn Trail.is_beyond_doubt(self) -> Bool {
  is_one_agreed_transfer(@standing)
    and every drop in @drops.open { drop.first.to == (@standing.first()?.to else :port) }
}

spec fn Trail.has_open_drop_at(self, place: Place) -> Bool {
  any drop in @drops.open { drop.first.to == place }
}

// ## What sets a report aside

spec fn is_overtaken(word: Report, reports: [Report]) -> Bool {
  has_spoken_since(word, reports) or is_long_past(word, reports) or leads_up(word, reports)
}

spec fn has_spoken_since(word: Report, reports: [Report]) -> Bool {
  any later in reports { is_later_word(later, word) }
}

// Both sides agree on a transfer, and both date it more than ten minutes after `word`.
spec fn is_long_past(word: Report, reports: [Report]) -> Bool {
  any a in reports {
    any b in reports {
      is_echo(a, b) and a.at - word.at > 10m and b.at - word.at > 10m
    }
  }
}

// Both sides agree on a later transfer, which starts where `word` ended.
spec fn leads_up(word: Report, reports: [Report]) -> Bool {
  any a in reports {
    any b in reports {
      is_echo(a, b) and a.at > word.at and b.at > word.at and a.from == word.to
    }
  }
}

// They have the same sender and time, so the one that arrives later replaces the other.
spec fn is_same_slot(a: Report, b: Report) -> Bool { a.by == b.by and a.at == b.at }

spec fn is_later_word(later: Report, word: Report) -> Bool {
  later.by == word.by and later.at > word.at
}

spec fn is_last_of_its_side(word: Report, reports: [Report]) -> Bool {
  every one in reports { not is_same_side(one.by, word.by) or one.at <= word.at }
}

// ## What rules out the start of a transfer

// The other side reported this transfer too, and has either said nothing since, or next had the
// person leaving where it ended. Nor do the two sides have the person back where it began.
spec fn Trail.is_left_behind(self, word: Report) -> Bool {
  matchable = @cleared + @reports
  any other in matchable {
    is_echo(word, other)
      and (goes_on_from(other, matchable) or not has_spoken_since(other, matchable))
      and not @has_undone(other)
  }
}

// The other side's report of this transfer still stands. Or else it's in `reports`, `cleared` or
// `partners`, its sender's next report casts no doubt on it, and the person hasn't been brought
// back since.
spec fn Trail.is_still_matched(self, word: Report) -> Bool {
  matchable = @cleared + @reports
  (any other in @standing { is_echo(word, other) })
    or (any other in matchable {
      is_echo(word, other) and not may_be_corrected(other, matchable) and not @has_undone(other)
    })
    or any partner in @partners {
      with_next = if partner.next is some(next) { matchable + [next] } else { matchable }
      is_echo(word, partner.report)
        and not may_be_corrected(partner.report, with_next)
        and not @has_undone(partner.report)
    }
}

spec fn goes_on_from(report: Report, reports: [Report]) -> Bool {
  any next in reports {
    next.by == report.by and next.at > report.at and every one in reports {
      if one.by == report.by and report.at < one.at <= next.at { one.from == report.to }
    }
  }
}

// Its sender's next report starts somewhere other than where this one ended.
spec fn may_be_corrected(report: Report, reports: [Report]) -> Bool {
  any next in reports {
    is_later_word(next, report) and every one in reports {
      if is_later_word(one, report) and one.at <= next.at { one.from != report.to }
    }
  }
}

spec fn Trail.has_undone(self, report: Report) -> Bool {
  reports = @crowded_out + (@cleared + @reports)
  any a in reports {
    any b in reports {
      is_echo(a, b) and a.to == report.from and a.at > report.at and b.at > report.at
    }
  }
}

// ## What a trail remembers
//
// These three sets overlap. Each has all of `reports`, and the last has both of the others.

// Those whose agreements can overtake another report.
spec fn reports_and_crowded_out(trail: Trail) -> [Report] { trail.crowded_out + trail.reports }

// Those that can show that a standing report was agreed.
spec fn possible_partners(trail: Trail) -> [Report] {
  trail.cleared + trail.reports + trail.partners.map(partner => partner.report)
}

// Every report that the trail still has, apart from its drops'.
spec fn all_outside_drops(trail: Trail) -> [Report] {
  trail.crowded_out + possible_partners(trail) + trail.partners.filter_map(partner => partner.next)
}

// Nothing in `reports` or `cleared` comes between a saved partner and the one that's saved as its
// next. This isn't a claim on the type, since that would be tested on every row, each time the
// saved data is opened.
spec fn Trail.has_true_partners(self) -> Bool {
  every partner in @partners { has_true_next(partner, @cleared + @reports) }
}

spec fn has_true_next(partner: Partner, reports: [Report]) -> Bool {
  (partner.next is not some(next) or is_later_word(next, partner.report))
    and every one in reports { not skips(partner, one) }
}

// `one` follows the partner's report sooner than the one that's saved as its next.
spec fn skips(partner: Partner, one: Report) -> Bool {
  is_later_word(one, partner.report) and not (partner.next is some(next) and next.at <= one.at)
}

// The trail has that report, and `added` doesn't replace it.
spec fn Trail.still_has(self, one: Report, added: Report) -> Bool {
  not is_same_slot(one, added)
    and ((@cleared + @reports).has(one) or any partner in @partners { partner.next == one })
}

// ## Adding a report

// The new report stands, and so does each that stood before, unless it's replaced or overtaken.
spec fn Trail.sets_aside_only_the_overtaken(self, before: Trail, added: Report) -> Bool {
  heard = reports_and_crowded_out(before) + [added]
  (@standing.has(added) or is_overtaken(added, heard)) and every word in before.standing {
    @standing.has(word) or is_same_slot(word, added) or is_overtaken(word, heard)
  }
}

// Each side's latest reports stand, and those of the side that didn't send this one are still so.
spec fn Trail.lets_each_side_stand(self, before: Trail, added: Report) -> Bool {
  (every word in @reports {
    if is_last_of_its_side(word, @reports) { @standing.has(word) }
  })
    and every word in before.reports {
      if is_last_of_its_side(word, before.reports) and not is_same_side(word.by, added.by) {
        @standing.has(word) and is_last_of_its_side(word, @reports)
      }
    }
}

spec fn Trail.makes_nothing_up(self, before: Trail, added: Report) -> Bool {
  comes_from(possible_partners(self), possible_partners(before), added)
    and comes_from(reports_and_crowded_out(self), reports_and_crowded_out(before), added)
}

// Each of `reports` is the new one, or an earlier one that it doesn't replace.
spec fn comes_from(reports: [Report], earlier: [Report], added: Report) -> Bool {
  every one in reports {
    one == added or (earlier.has(one) and not is_same_slot(one, added))
  }
}

// The report that's saved as a partner's next really is that, and is neither made up nor replaced.
spec fn Trail.keeps_partners_true(self, before: Trail, added: Report) -> Bool {
  @has_true_partners() and every partner in @partners {
    partner.next is not some(next) or next == added or before.still_has(next, added)
  }
}

// ## Withdrawals

spec fn is_struck(report: Report, withdrawal: Withdrawal) -> Bool {
  report.by == withdrawal.by and report.at == withdrawal.at
}

spec fn is_held(withdrawal: Withdrawal, history: History, drops: Drops) -> Bool {
  (any one in all_outside_drops(history.settled) + history.recent + drops.reports {
    is_struck(one, withdrawal)
  })
    or any drop in drops.all() {
      any word in [drop.first, drop.second] {
        is_struck(word, withdrawal) and not drops.withdrawn.has(word)
      }
    }
}

// The report doesn't stand, and isn't shown as an open drop's.
pub spec fn Trail.is_rid_of(self, withdrawal: Withdrawal) -> Bool {
  (every word in @standing { not is_struck(word, withdrawal) }) and every drop in @drops.open {
    every word in [drop.first, drop.second] {
      not is_struck(word, withdrawal) or @drops.withdrawn.has(word)
    }
  }
}

// Each of those reports stands, unless it's replaced or overtaken by the others or by `earlier`.
spec fn Trail.has_heard(self, reports: [Report], earlier: [Report]) -> Bool {
  every i, word in reports {
    @standing.has(word) or is_overtaken(word, earlier + reports) or is_replaced(word, i, reports)
  }
}

spec fn is_replaced(word: Report, position: Int, reports: [Report]) -> Bool {
  any i, other in reports { i > position and is_same_slot(other, word) and other != word }
}

// ## Runs of reports and withdrawals

pub type Event = report(Report) | withdrawal(Withdrawal)

spec fn Event.by(self) -> Reporter {
  match self {
    :report(report) => report.by
    :withdrawal(withdrawal) => withdrawal.by
  }
}

spec fn Event.at(self) -> Moment {
  match self {
    :report(report) => report.at
    :withdrawal(withdrawal) => withdrawal.at
  }
}
