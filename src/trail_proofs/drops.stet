// Why the drops are right after any run of reports and withdrawals, if each one does as
// `Drops.follows` or `Drops.follows_withdrawal` says.
part of trail

// Nothing that a drop depends on is missing, and nothing is made up.
spec fn Drops.is_true_to(self, current: [Report]) -> Bool {
  @is_split_correctly()
    and (every drop in @all() { is_a_drop(drop) })
    and (every one in @reports { current.has(one) })
    and every one in current {
      if is_at_turbine(one) and @needs(one) { @reports.has(one) }
    }
}

spec fn Drops.accounts_for_all(self, agreed: [Report], current: [Report]) -> Bool {
  every word in agreed { @accounts_for(word, current) }
}

spec fn Drops.were_agreed(self, agreed: [Report]) -> Bool {
  every drop in @all() { agreed.has(drop.first) and agreed.has(drop.second) }
}

proof fn stays_true(before: Drops, added: Report, after: Drops, was: [Report], current: [Report]) {
  require after.follows(before, added), before.is_true_to(was)
  require current == was.filter(one => not is_same_slot(one, added)) + [added]
  claim after.is_true_to(current)
}

proof fn goes_by_all(drops: Drops, current: [Report]) {
  require drops.is_true_to(current)
  claim every drop in drops.open { is_open_by(drop, current) }
  claim every drop in drops.closed { not is_open_by(drop, current) }
}

proof fn stays_agreed(
  before: Drops,
  added: Report,
  after: Drops,
  current: [Report],
  agreed: [Report],
  now_agreed: [Report],
) {
  require after.follows(before, added), before.were_agreed(agreed)
  require every one in with_added(before.reports, added) { current.has(one) }
  require now_agreed == agreed + matched_drops(current)
  require current.has(added)
  claim after.were_agreed(now_agreed)
}

proof fn stays_accounted_for(
  before: Drops,
  added: Report,
  after: Drops,
  was: [Report],
  current: [Report],
  word: Report,
) {
  require after.follows(before, added), before.is_true_to(was), before.can_match(added.at)
  require current == was.filter(one => not is_same_slot(one, added)) + [added]
  require before.accounts_for(word, was)
  claim after.accounts_for(word, current)

  heard = with_added(before.reports, added)
  if before.holds(word) {
    prove after.accounts_for(word, heard)
    prove every one in heard { current.has(one) }
    prove if current.has(word) { heard.has(word) }
  } else {
    prove word != added and every one in was { before.is_recent(one) or current.has(one) }
    prove every one: Report {
      if after.is_recent(one) { before.is_recent(one) }
    }

    prove after.is_long_over(word, current)
  }
}

proof fn is_accounted_for(
  before: Drops,
  added: Report,
  after: Drops,
  was: [Report],
  current: [Report],
  word: Report,
) {
  require after.follows(before, added), before.is_true_to(was), before.can_match(added.at)
  require current == was.filter(one => not is_same_slot(one, added)) + [added]
  require current.has(word),
    is_matched_drop(word, current),
    not is_matched_drop(word, was) or not was.has(word)
  claim after.accounts_for(word, current)

  heard = with_added(before.reports, added)
  other = current.first_where(one => is_same_drop(word, one)) else word
  prove current.has(other) and is_same_drop(word, other) and (word == added or other == added)
  partner = if word == added { other } else { word }
  prove before.is_recent(partner) and is_at_turbine(partner) and was.has(partner)
  prove heard.has(partner) and before.is_new_drop(Drop { first: partner, second: added }, added)
  prove heard.has(word) and after.accounts_for(word, heard)
  prove every one in heard { current.has(one) }
}

// What holds of the drops after those events. `is_whole` is false once one of them has been late.
spec fn Drops.reflects(self, heard: [Event], is_whole: Bool) -> Bool {
  @is_true_to(in_force(heard))
    and @were_agreed(agreed_drops(heard))
    and (every word in @withdrawn {
      not in_force(heard).has(word) and not unwithdrawn_drops(heard).has(word)
    })
    and if is_whole { @accounts_for_all(unwithdrawn_drops(heard), in_force(heard)) }
}

proof fn one_more_report(
  heard: [Event],
  added: Report,
  before: Drops,
  after: Drops,
  is_whole: Bool,
) {
  require after.follows(before, added), before.reflects(heard, is_whole)
  require not is_whole or before.can_match(added.at)
  claim after.reflects(heard + [:report(added)], is_whole)

  longer = heard + [Event.report(added)]
  (was, current) = (in_force(heard), in_force(longer))
  (owed, now_owed) = (unwithdrawn_drops(heard), unwithdrawn_drops(longer))
  prove longer[..heard.size] == heard
  prove current == was.filter(one => not is_same_slot(one, added)) + [added]
  prove agreed_drops(longer) == agreed_drops(heard) + matched_drops(current)
  prove now_owed == owed + matched_drops(current)
  stays_true(before, added, after, was, current)
  stays_agreed(before, added, after, current, agreed_drops(heard), agreed_drops(longer))
  if is_whole {
    prove every word in owed { after.accounts_for(word, current) } by {
      stays_accounted_for(before, added, after, was, current, word)
    }

    prove every word in current {
      if is_matched_drop(word, current) { after.accounts_for(word, current) }
    } by {
      if was.has(word) and is_matched_drop(word, was) {
        prove owed.has(word)
      } else {
        is_accounted_for(before, added, after, was, current, word)
      }
    }
  }
}

proof fn one_more_withdrawal(
  heard: [Event],
  withdrawal: Withdrawal,
  before: Drops,
  after: Drops,
  is_whole: Bool,
) {
  require after.follows_withdrawal(before, withdrawal), before.reflects(heard, is_whole)
  require not is_whole or before.can_match(withdrawal.at)
  claim after.reflects(heard + [:withdrawal(withdrawal)], is_whole)

  longer = heard + [Event.withdrawal(withdrawal)]
  (was, current) = (in_force(heard), in_force(longer))
  (owed, now_owed) = (unwithdrawn_drops(heard), unwithdrawn_drops(longer))
  prove current == without(was, withdrawal)
  prove agreed_drops(longer) == agreed_drops(heard) + matched_drops(current)
  prove now_owed == without(owed, withdrawal) + matched_drops(current)
  prove every word in now_owed { owed.has(word) and not is_struck(word, withdrawal) }
  prove after.is_true_to(current)
  if is_whole {
    prove every word in now_owed { after.accounts_for(word, current) } by {
      prove before.accounts_for(word, was) and not after.withdrawn.has(word)
    }
  }
}
