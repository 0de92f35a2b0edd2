part of title

// Each owner's history has their changes, all of them and in order.
spec fn is_index_of(steps: [Step], histories: Histories) -> Bool {
  has_only_changes(steps, histories) and has_every_change(steps, histories)
}

spec fn has_only_changes(steps: [Step], histories: Histories) -> Bool {
  every owner: Owner {
    if histories.get(owner) is some(history) { is_history_of(steps, owner, history) }
  }
}

spec fn is_history_of(steps: [Step], owner: Owner, history: [Entry]) -> Bool {
  history.size > 0
    and every entry in history {
      entry.step < steps.size
        and entry.change < steps[entry.step].changes().size
        and steps[entry.step].changes()[entry.change].owner == owner
    }
    and every j, later in history {
      every i in 0..j { history[i].step <= later.step }
    }
}

spec fn has_every_change(steps: [Step], histories: Histories) -> Bool {
  every at, step in steps {
    every change in step.changes() { has_entry(histories, change.owner, at) }
  }
}

spec fn has_entry(histories: Histories, owner: Owner, step: Int) -> Bool {
  histories.get(owner) is some(history) and history.any(entry => entry.step == step)
}

// How many events there are up to the last one that's made by the end of that day.
spec fn count_by(events: [Event], day: time.Date) -> Int {
  claim 0 <= result <= events.size
  claim result == 0 or not events[result - 1].date.is_after(day)
  claim every at in result..events.size { events[at].date.is_after(day) }

  last = events.last() else return 0
  if last.date.is_after(day) { count_by(events[..events.size - 1], day) } else { events.size }
}

// The events up to a day are the first ones.
proof fn made_by_then(tract: Tract, day: time.Date) {
  done = count_by(tract.events, day)

  require tract.is_in_order()

  claim every at in 0..done { not tract.events[at].date.is_after(day) }
  claim rules.events_by(tract, day) == tract.events[..done]

  prove every at in 0..done { not tract.events[at].date.is_after(day) }
  prove tract.events.filter(one => not one.date.is_after(day)) == tract.events[..done]
}

// A share stays the same through steps that aren't in its owner's history.
proof fn unchanged(title: Title, owner: Owner, from: Int, to: Int, held: Share) {
  require 0 <= from <= to <= title.steps.size
  require every at in from..to { not has_entry(title.histories, owner, at) }
  decreases to
  claim is_share_at(title.tract, to, owner, held) == is_share_at(title.tract, from, owner, held)

  if from < to {
    unchanged(title, owner, from, to - 1, held)
    prove not title.steps[to - 1].changes().any(change => change.owner == owner)
    stays(title.tract, to - 1, owner, held)
  }
}

proof fn before_first(title: Title, owner: Owner, done: Int) {
  require title.histories.has(owner)

  entry = title.histories[owner][0]
  before = title.steps[entry.step].changes()[entry.change].before

  require 0 <= done <= entry.step

  claim is_share_at(title.tract, done, owner, before)

  unchanged(title, owner, done, entry.step, before)
}

proof fn after_latest(title: Title, owner: Owner, at: Int, done: Int) {
  require title.histories.has(owner), 0 <= at < title.histories[owner].size

  history = title.histories[owner]
  entry = history[at]
  after = title.steps[entry.step].changes()[entry.change].after

  require entry.step < done <= title.steps.size,
    at + 1 == history.size or done <= history[at + 1].step

  claim is_share_at(title.tract, done, owner, after)

  unchanged(title, owner, entry.step + 1, done, after)
}
