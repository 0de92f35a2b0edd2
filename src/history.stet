// Looks up one owner's past in a title.
part of title

// Where to find one change to an owner's share.
type Entry { step: Size, change: Size }

type Histories = Map<Owner, List<Entry>>

// Adds the changes of the step that comes after `steps`.
fn record(edit histories: Histories, steps: [Step], step: Step) {
  proved require is_index_of(steps, histories)
  claim is_index_of(steps + [step], histories)

  for at in 0..step.change_count() {
    invariant has_only_changes(steps + [step], histories) and has_every_change(steps, histories)
    invariant every i in 0..at { has_entry(histories, step.changes()[i].owner, steps.size) }

    owner = step.change_at(at).owner
    histories.get_or_insert(owner, []).push(Entry { step: steps.size, change: at })
  }
}

// Returns the line numbers of the transfers that the owner gave or received in.
fn lines_of(steps: [Step], histories: Histories, owner: Owner) -> List<Int> {
  history = histories.get(owner) else return []
  history
    .filter(entry => steps[entry.step].event.act is :transfer(_))
    .map(entry => steps[entry.step].event.line_number)
}

// Its total and its parts are what the owner has at the end of that day, or with no day, now.
pub spec fn is_share_on(tract: Tract, day: time.Date?, owner: Owner, held: Share) -> Bool {
  held.total.value().equals(rules.share_on(tract, day, owner)) and every measure: Measure {
    held.measured(measure).equals(rules.measured_on(tract, day, owner, measure))
  }
}

// Returns the owner's share after all the steps. The caller has its total, and among many owners
// it's slow to look that up again.
pub fn Title.share_now(self, owner: Owner, total: Fraction) -> Share {
  proved require @ownership.shares.get(owner) == total
  claim is_share_on(@followed(), none, owner, result)

  held = @leased.get(owner) else Share.unleased(total)
  prove held == share_in(@ownership, @leased, owner)
  held
}

// Returns the owner's share at the end of that day, counting only the events that have a step.
pub fn Title.share_on(self, date: time.Date, owner: Owner) -> Share {
  claim is_share_on(@followed(), date, owner, result)

  spec done = count_by(@followed().events, date)
  proof made_by_then(@followed(), date)
  history = @histories.get(owner) else {
    proof unchanged(self, owner, done, @steps.size, share_in(@ownership, @leased, owner))
    return share_in(@ownership, @leased, owner)
  }

  count = history.partition_point(entry => not @steps[entry.step].event.date.is_after(date))
  proof if count == 0 {
    before_first(self, owner, done)
  } else {
    after_latest(self, owner, count - 1, done)
  }

  if count == 0 { @change_at(history[0]).before } else { @change_at(history[count - 1]).after }
}

fn Title.change_at(self, entry: Entry) -> read Change { @steps[entry.step].change_at(entry.change) }

// Returns the steps that the owner's share depends on: their own, and then those of whoever gave to
// them, up to the time of that gift. Each keeps only those people's changes.
pub fn Title.steps_behind(self, owner: Owner) -> List<Step> {
  var involved = Set<Owner>(), steps = List<Step>()
  _ = involved.add(owner)
  for step in reverse @steps {
    if not step.involves(involved) { continue }
    if step.event.act is :transfer(transfer) { _ = involved.add(transfer.giver) }
    steps.push(step.only_for(involved))
  }

  steps.reverse()
  steps
}
