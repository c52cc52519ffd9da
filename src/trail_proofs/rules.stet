// The rules in NOTES.md that are about a trail, proved after any number of reports and withdrawals.
// They go by all that was ever heard, and not just by what a trail keeps. The server never calls
// these functions: they're here for their claims.
//
// Rule 7, that nobody is sought where both sides collected them, needs no run of reports, so it's
// among the claims of `Trail.by_standing_reports`.
part of trail

// ## Rules 1 and 2: it takes both sides to confirm someone, or to take them out of the count

// The trail of someone about whom these reports have arrived, in this order.
pub fn replay(heard: [Report]) -> Trail {
  claim result.has_true_partners()
  claim result.standing.is_empty() == heard.is_empty()

  // No report is made up, and each one stands unless it has been replaced or overtaken.
  claim every word in result.reports { heard.has(word) }
  claim every i, word in heard { result.standing.has(word) or is_set_aside(word, i, heard) }

  Trail().followed_by(heard)
}

// The report that arrived at that position was overtaken, or replaced by one that arrived later.
spec fn is_set_aside(word: Report, position: Int, heard: [Report]) -> Bool {
  is_overtaken(word, heard) or is_replaced(word, position, heard)
}

// Nobody is confirmed anywhere, and so nobody drops out of the count, unless both sides really
// reported them going there, and every report that puts them elsewhere has been set aside.
pub proof fn confirming_takes_both_sides(heard: [Report]) {
  require not heard.is_empty()
  claim if replay(heard).whereabouts() is :confirmed(place) {
    (any a in heard {
      any b in heard { is_echo(a, b) and a.to == place }
    }) and every i, word in heard { word.to == place or is_set_aside(word, i, heard) }
  }
}

// ## Rule 8, in part: one side's word alone never takes someone off a turbine

// Once both sides have left someone at a place, it's listed whatever one side goes on to say.
// This begins at any saved trail, and leaves out withdrawals.
pub fn one_side_moves_nobody(take trail: Trail, last: Report, further: [Report]) -> Bool {
  claim if every one in further { is_same_side(one.by, further[0].by) } { result }

  trail.add(last)
  :confirmed(place) = trail.whereabouts() else return true
  first = further.first() else return true
  spec others = trail.reports.filter(one => not is_same_side(one.by, first.by))
  spec witness = others.max_by(one => one.at) else last
  prove any word in trail.standing { not is_same_side(word.by, first.by) }
  prove others.has(witness) and is_last_of_its_side(witness, trail.reports)
  for report in further {
    invariant if every one in further { is_same_side(one.by, first.by) } {
      trail.standing.has(witness) and is_last_of_its_side(witness, trail.reports)
    }

    trail.add(report)
  }

  trail.whereabouts().places().has(place)
}

// Once both sides have left someone at a place, it's listed whatever one side goes on to report or
// withdraw. `oldest` are the reports from before histories were kept.
pub fn one_side_withdraws_nobody(oldest: [Report], earlier: [Event], further: [Event]) -> Bool {
  claim if every one in further { is_same_side(one.by(), further[0].by()) } { result }

  var trail = Trail().followed_by(oldest), history = History(trail)
  proof stands_in(trail, oldest, [])
  for event in earlier {
    // The prover can find this, but it's why the claim holds.
    invariant trail.is_in_step_with(history)

    trail.hear(edit history, event)
  }

  :confirmed(place) = trail.whereabouts() else return true
  if trail.standing.is_empty() or further.is_empty() { return true }

  spec side = further[0].by()
  spec heard = history.everything()
  spec partner =
    trail.standing.first_where(one => not is_same_side(one.by, side)) else trail.standing[0]
  prove not is_same_side(partner.by, side) and all_outside_drops(trail).has(partner)
  proof has_a_last_word(partner.by, heard)
  spec witness = heard.first_where(
    one => not is_same_side(one.by, side) and is_last_word(one, heard)
  ) else partner
  prove is_last_word(witness, heard) and not is_same_side(witness.by, side) and witness.to == place
  for event in further {
    invariant trail.is_in_step_with(history)
    invariant if every one in further { is_same_side(one.by(), side) } {
      is_last_word(witness, history.everything())
    }

    trail.hear(edit history, event)
  }

  trail.whereabouts().places().has(place)
}

fn Trail.hear(edit self, edit history: History, event: Event) {
  proved require @is_in_step_with(history)
  claim @is_in_step_with(history)
  claim every word: Report {
    if is_last_word(word, (old history).everything()) and not is_same_side(word.by, event.by()) {
      is_last_word(word, history.everything())
    }
  }

  match event {
    :report(report) => {
      spec heard = history.everything()
      history.add(report)
      @add(report)
      proof keeps_last_words(old self, report, self, heard)
      proof has_last_words_of_both(self, heard + [report], history.everything())
    }
    :withdrawal(withdrawal) => { _ = @withdraw(edit history, withdrawal) }
  }
}

// ## The rest of rule 8: an agreed drop is listed until each side takes it back

// The trail of someone about whom these have arrived, in this order. It returns those that took
// effect too, which is all but the withdrawals that were turned down.
pub fn replay_drops(events: [Event]) -> (Trail, List<Event>) {
  spec trail = result.0
  spec heard = result.1
  claim heard.filter(event => event is :report(_)) == events.filter(event => event is :report(_))
  claim every event in heard { events.has(event) }

  // A drop is open only if both sides agreed on it, and one of them hasn't taken it back.
  claim every drop in trail.drops.open {
    is_a_drop(drop)
      and agreed_drops(heard).has(drop.first)
      and agreed_drops(heard).has(drop.second)
      and is_open_by(drop, in_force(heard))
  }

  // Until a side takes an agreed drop back, its turbine is listed, whatever else is reported or
  // withdrawn.
  claim if is_in_time(events) {
    every word in unwithdrawn_drops(heard) {
      if is_left_there(word, in_force(heard)) {
        trail.whereabouts().places().has(word.to) and not trail.is_ashore()
      }
    }
  }

  var latest = Trail(), history = History(Trail()), taken = List<Event>()
  for at, event in events {
    invariant latest.drops.reflects(taken, is_in_time(events))
    invariant if is_in_time(events) {
      every i in at..events.size { latest.drops.can_match(events[i].at()) }
    }

    spec before = latest.drops
    match event {
      :report(report) => {
        history.add(report)
        latest.add(report)
        proof one_more_report(taken, report, before, latest.drops, is_in_time(events))
      }
      :withdrawal(withdrawal) => {
        if latest.withdraw(edit history, withdrawal) is not :withdrawn { continue }
        proof one_more_withdrawal(taken, withdrawal, before, latest.drops, is_in_time(events))
      }
    }

    taken.push(event)
  }

  proof goes_by_all(latest.drops, in_force(taken))
  prove if is_in_time(events) {
    every word in unwithdrawn_drops(taken) {
      if is_left_there(word, in_force(taken)) {
        word.to is :turbine(_) and latest.has_open_drop_at(word.to)
      }
    }
  }

  (latest, taken)
}

// A drop that's open stays so until its side takes it back. This begins at any saved trail and
// history, and lets what follows be any number of hours late.
pub fn replay_after_drop(
  take trail: Trail,
  take history: History,
  word: Report,
  events: [Event],
) -> Trail {
  spec is_open = (old trail).drops.keeps_open(word)
  claim if is_open and every event in events { not takes_back(event, word) } {
    result.whereabouts().places().has(word.to) and not result.is_ashore()
  }

  for event in events {
    invariant if is_open and every one in events { not takes_back(one, word) } {
      trail.drops.keeps_open(word)
    }

    match event {
      :report(report) => {
        history.add(report)
        trail.add(report)
      }
      :withdrawal(withdrawal) => { _ = trail.withdraw(edit history, withdrawal) }
    }
  }

  trail
}

// That report is one of an open drop's, and its side hasn't taken it back.
spec fn Drops.keeps_open(self, word: Report) -> Bool {
  @is_split_correctly()
    and is_left_there(word, @reports)
    and not @withdrawn.has(word)
    and any drop in @open {
      is_a_drop(drop) and (drop.first == word or drop.second == word)
    }
}

spec fn takes_back(event: Event, word: Report) -> Bool {
  match event {
    :report(report) => is_way_off(report, word) or (is_same_slot(report, word) and report != word)
    :withdrawal(withdrawal) => is_struck(word, withdrawal)
  }
}
