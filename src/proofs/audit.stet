part of audit

spec fn all_reach(titles: [Title], day: time.Date) -> Bool {
  every one in titles { one.reaches(day) }
}

// The refusals go down the first `count` tracts, and back in time. Each of those tracts that falls
// short of the last day has one, or has one above it that's no later.
spec fn lists_refusals(
  refusals: [Refused],
  titles: [Title],
  last_day: time.Date,
  count: Int,
) -> Bool {
  count <= titles.size
    and every refused in refusals {
      refused.tract < count
        and titles[refused.tract].next_event() is some(next)
        and not next.date.is_after(last_day)
        and refused.date == next.date
        and refused.line_number == next.line_number
    }
    and every j, later in refusals {
      every i in 0..j {
        refusals[i].tract < later.tract and refusals[i].date.is_after(later.date)
      }
    }
    and every at in 0..count {
      if titles[at].next_event() is some(next) and not next.date.is_after(last_day) {
        any refused in refusals { refused.tract <= at and not refused.date.is_after(next.date) }
      }
    }
}

proof fn none_refused(day: time.Date, family: Ledger, titles: [Title]) {
  require title.are_of(titles, family.tracts), all_reach(titles, day)
  claim every tract in family.tracts { rules.is_accepted_by(tract, day) }
}

proof fn first_refusal(day: time.Date, family: Ledger, titles: [Title], first: Int) {
  require title.are_of(titles, family.tracts), 0 <= first < titles.size
  require every at in 0..first { titles[at].reaches(day) }

  (tract, done) = (family.tracts[first], titles[first].steps.size)

  require done < tract.events.size, not tract.events[done].date.is_after(day)
  require rules.is_refused_at(tract, done)

  claim rules.is_first_refusal(family.tracts, day, tract.events[done].line_number)
}

proof fn same_question(statement: Statement, family: Ledger, titles: [Title]) {
  require title.are_of(titles, family.tracts), all_reach(titles, statement.date)
  require Int(statement.well) < family.wells.size

  well = family.wells[statement.well]
  question = rules.asked_by(statement, family)

  claim interest.asked(well, titles, statement.owner, statement.date).is_like(question)

  prove every at, tract in family.tracts {
    rules.agree_on(titles[at].followed(), tract, statement.date)
  } by {
    rules.later_events_dont_count(titles[at].followed(), tract, statement.date)
  }
}
