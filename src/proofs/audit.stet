part of audit

// Each title has its tract's first events.
spec fn are_starts(titles: [Title], family: Ledger) -> Bool {
  titles.size == family.tracts.size and every at, tract in family.tracts {
    tract.is_in_order() and titles[at].tract.is_start_of(tract)
  }
}

// Each title has all of its tract's events, or stops at one that's refused.
spec fn are_longest(titles: [Title], family: Ledger) -> Bool {
  are_starts(titles, family) and every at, tract in family.tracts {
    done = titles[at].tract.events.size
    done == tract.events.size or rules.is_refused_at(tract, done)
  }
}

// The titles leave out no event that the statement counts.
spec fn have_all_for(statement: Statement, family: Ledger, titles: [Title]) -> Bool {
  are_starts(titles, family)
    and Int(statement.well) < family.wells.size
    and every parcel in family.wells[statement.well].parcels {
      at = Int(parcel.tract)
      at >= titles.size or has_all_by(statement.date, titles[at], family.tracts[at])
    }
}

spec fn has_all_by(day: time.Date, tract_title: Title, tract: Tract) -> Bool {
  every at in tract_title.tract.events.size..tract.events.size {
    tract.events[at].date.is_after(day)
  }
}

proof fn same_question(statement: Statement, family: Ledger, titles: [Title]) {
  require have_all_for(statement, family, titles)

  well = family.wells[statement.well]
  question = rules.asked_by(statement, family)

  claim interest.asked(well, titles, statement.owner, statement.date).is_like(question)
  claim every tract in family.tracts { rules.is_accepted_by(tract, statement.date) }

  prove every at, tract in family.tracts {
    if has_all_by(statement.date, titles[at], tract) {
      rules.agree_on(titles[at].tract, tract, statement.date) and every i, event in tract.events {
        event.date.is_after(statement.date) or not rules.is_refused_at(tract, i)
      }
    }
  } by {
    rules.later_events_dont_count(titles[at].tract, tract, statement.date)
    rules.same_refusals(titles[at].tract, tract)
  }
}
