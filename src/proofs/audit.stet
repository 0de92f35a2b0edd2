part of audit

// Each title has its tract's first events.
spec fn are_starts(titles: [Title], family: Ledger) -> Bool {
  titles.size == family.tracts.size and every at, tract in family.tracts {
    tract.is_in_order() and titles[at].tract.is_start_of(tract)
  }
}

// Each title has all of its tract's events up to the end of that day, or stops at one that's
// refused.
spec fn are_longest(day: time.Date, family: Ledger, titles: [Title]) -> Bool {
  are_starts(titles, family) and every at, tract in family.tracts {
    has_all_by(day, titles[at], tract) or rules.is_refused_at(tract, titles[at].tract.events.size)
  }
}

// The titles leave out no event up to the end of that day.
spec fn have_all_by(day: time.Date, family: Ledger, titles: [Title]) -> Bool {
  are_starts(titles, family)
    and every at, tract in family.tracts { has_all_by(day, titles[at], tract) }
}

spec fn has_all_by(day: time.Date, tract_title: Title, tract: Tract) -> Bool {
  every at in tract_title.tract.events.size..tract.events.size {
    tract.events[at].date.is_after(day)
  }
}

// The stops go down the first `count` tracts, and back in time. Each of those tracts that stops at
// all has one, or has one above it that's no later.
spec fn are_stops(stops: [Stop], family: Ledger, titles: [Title], count: Int) -> Bool {
  count <= titles.size == family.tracts.size
    and every stop in stops {
      stop.tract < count
        and next_event(stop.tract, family, titles) is some(next)
        and stop.date == next.date
        and stop.line_number == next.line_number
    }
    and every j, later in stops {
      every i in 0..j {
        stops[i].tract < later.tract and stops[i].date.is_after(later.date)
      }
    }
    and every at in 0..count {
      if next_event(at, family, titles) is some(next) {
        any stop in stops { stop.tract <= at and not stop.date.is_after(next.date) }
      }
    }
}

spec fn next_event(at: Int, family: Ledger, titles: [Title]) -> ledger.Event? {
  require 0 <= at < titles.size == family.tracts.size

  family.tracts[at].events.get(titles[at].tract.events.size)
}

proof fn none_refused(day: time.Date, family: Ledger, titles: [Title]) {
  require have_all_by(day, family, titles)
  claim every tract in family.tracts { rules.is_accepted_by(tract, day) }

  prove every at, tract in family.tracts { rules.is_accepted_by(tract, day) } by {
    rules.same_refusals(titles[at].tract, tract)
  }
}

proof fn first_refusal(day: time.Date, family: Ledger, titles: [Title], first: Int) {
  require are_longest(day, family, titles), 0 <= first < titles.size
  require every at in 0..first { has_all_by(day, titles[at], family.tracts[at]) }

  done = titles[first].tract.events.size
  events = family.tracts[first].events

  require done < events.size, not events[done].date.is_after(day)

  claim rules.is_first_refusal(family.tracts, day, events[done].line_number)

  prove every at in 0..first { rules.is_accepted_by(family.tracts[at], day) } by {
    rules.same_refusals(titles[at].tract, family.tracts[at])
  }

  rules.same_refusals(titles[first].tract, family.tracts[first])
  prove rules.is_accepted(family.tracts[first], done)
    and rules.is_refused_at(family.tracts[first], done)
}

proof fn same_question(statement: Statement, family: Ledger, titles: [Title]) {
  require have_all_by(statement.date, family, titles), Int(statement.well) < family.wells.size

  well = family.wells[statement.well]
  question = rules.asked_by(statement, family)

  claim interest.asked(well, titles, statement.owner, statement.date).is_like(question)

  prove every at, tract in family.tracts {
    rules.agree_on(titles[at].tract, tract, statement.date)
  } by {
    rules.later_events_dont_count(titles[at].tract, tract, statement.date)
  }
}
