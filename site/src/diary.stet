// One deal's story, told from the differences between its weekly entries.
import ./calendar { Quarter, Week, date_name }
import ./deals { Deal, Entry, Outcome }
import ./words { thousands }

pub type Kind = plain | grew | shrank | pushed | won | lost
pub data Event { week: Week, kind: Kind, text: Text }

// In the week `made`, the deal was said to be closing in the week `due`.
pub data Promise { key made: Week, due: Week }

spec fn times(kind: Kind, events: [Event]) -> Int { events.count(event => event.kind == kind) }

pub fn events_until(deal: Deal, until: Week, quarter: Quarter) -> List<Event> {
  // It tells of nothing later, and agrees with the deal's row on its outcome and postponements.
  spec status = deal.at(until)?.status
  claim every event in result { deal.opened <= event.week <= until }
  claim times(:won, result) == if status is some(:won(_)) { 1 } else { 0 }
  claim times(:lost, result) == if status is some(:lost(_)) { 1 } else { 0 }
  claim times(:pushed, result) == deal.postponements(until)

  var events = List<Event>()
  for age, entry in deal.entries {
    invariant age == 0 or deal.opened + age - 1 <= until
    invariant times(:won, events)
      == if age == deal.entries.size and deal.outcome == :won { 1 } else { 0 }
    invariant times(:lost, events)
      == if age == deal.entries.size and deal.outcome is some(:lost(_)) { 1 } else { 0 }
    invariant times(:pushed, events)
      == range_list(1, age).count(i => deal.entries[i].due > deal.entries[i - 1].due)

    week = deal.opened + age
    if week > until { break }

    var news: List<(Kind, Text)> = if age == 0 {
      [(:plain, opening(entry, quarter))]
    } else {
      changes(deal.entries[age - 1], entry, quarter)
    }

    if age == deal.entries.size - 1 and deal.outcome is some(outcome) { news.push(ending(outcome)) }
    events += news.map(((kind, text)) => Event { week, kind, text })
  }

  events
}

pub fn promises_until(deal: Deal, until: Week) -> List<Promise> {
  claim every promise in result {
    promise.made <= until and deal.at(promise.made)?.due == promise.due
  }

  // No close date that had been given by then is left out.
  claim every age, entry in deal.entries {
    if deal.opened + age <= until {
      any promise in result { promise.due == entry.due }
    }
  }

  var promises = List<Promise>()
  for age, entry in deal.entries {
    made = deal.opened + age
    if made <= until and promises.last()?.due != entry.due {
      promises.push(Promise { made, due: entry.due })
    }
  }

  promises
}

fn opening(entry: Entry, quarter: Quarter) -> Text {
  due = date_name(entry.due, quarter)
  "Opened at {entry.stage.label} for {thousands(entry.amount)}, due {due}"
}

fn changes(was: Entry, now: Entry, quarter: Quarter) -> List<(Kind, Text)> {
  sizes = "from {thousands(was.amount)} to {thousands(now.amount)}"
  dates = "from {date_name(was.due, quarter)} to {date_name(now.due, quarter)}"
  var found = List<(Kind, Text)>()
  if now.stage != was.stage { found.push((:plain, "Reached {now.stage.label}")) }
  if now.amount > was.amount { found.push((:grew, "Grew {sizes}")) }
  if now.amount < was.amount { found.push((:shrank, "Shrank {sizes}")) }
  if now.due > was.due { found.push((:pushed, "Postponed {dates}")) }
  if now.due < was.due { found.push((:plain, "Brought forward {dates}")) }
  found
}

table ending(outcome: Outcome) -> (Kind, Text) {
  :won                => (:won, "Won")
  :lost(:rival)       => (:lost, "Lost to a rival")
  :lost(:price)       => (:lost, "Lost on price")
  :lost(:no_decision) => (:lost, "Lost when the buyer went quiet")
}
