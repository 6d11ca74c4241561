// Works out which claims the satellite would finish alone, if all went well. The `plan` command
// prints that, and the schedule keeps to it.
import ./cost { Load }
import ./inspection { Inspection }
import ./lists { positions }

// The positions of the claims that aren't ready and can be completed, each list in sending order.
pub data Forecast { to_send: List<Size>, beyond: List<Size> }

// With no budget, nothing is beyond it.
pub fn Forecast.new(inspections: [Inspection], budget: Size?) -> Forecast {
  // Each claim that can be completed and isn't ready is under one heading, and no other is.
  claim every at, each in inspections {
    (result.to_send.has(at) or result.beyond.has(at))
      == (each.is_completable() and not each.is_covered())
  }

  claim every at in result.to_send { at < inspections.size and not result.beyond.has(at) }
  claim every at in result.beyond { at < inspections.size }
  claim if budget is none { result.beyond.is_empty() }

  // The budget is enough for all that's to be sent, and for none of the rest as well.
  claim if budget is some(bytes) and total_load(inspections, result.to_send) returns total {
    is_full(total, bytes, inspections, result.beyond)
  }

  var to_send = List<Size>(), beyond = List<Size>(), bought = Load {}
  order = waiting(inspections)
  for turn, at in order {
    invariant every n in 0..inspections.size {
      (to_send.has(n) or beyond.has(n)) == order[..turn].has(n)
    }

    invariant every n in to_send { n < inspections.size and not beyond.has(n) }
    invariant every n in beyond { n < inspections.size }
    invariant is_total(bought, inspections, to_send)
    invariant if budget is some(bytes) { is_full(bought, bytes, inspections, beyond) }

    more = bought.plus(inspections[at].load())
    if budget is some(bytes) and more.budget_needed(false) > bytes {
      beyond.push(at)
    } else {
      to_send.push(at)
      bought = more
    }
  }

  Forecast { to_send, beyond }
}

fn waiting(inspections: [Inspection]) -> List<Size> {
  claim every at, each in inspections {
    result.has(at) == (each.is_completable() and not each.is_covered())
  }

  claim every turn, at in result { at < inspections.size and not result[..turn].has(at) }

  positions(inspections.size)
    .filter(at => inspections[at].can_be_completed() and not inspections[at].is_ready())
    .sorted_by(at => inspections[at].rank())
}

// The least allowance that finishes all the claims that can be completed, or the urgent ones, which
// go first. Returns none if no such claim is waiting.
pub fn least_allowance(inspections: [Inspection], spent: Size, only_urgent: Bool) -> Int? {
  chosen = waiting(inspections).filter(at => inspections[at].is_urgent or not only_urgent)
  if chosen.is_empty() { return none }
  spent + total_load(inspections, chosen).budget_needed(false) + cost.overrun_room
}

fn load_at(inspections: [Inspection], at: Size) -> Load? { inspections.get(at)?.load() }

spec fn is_total(total: Load, inspections: [Inspection], chosen: [Size]) -> Bool {
  total.tries == chosen.sum(at => load_at(inspections, at)?.tries else 0)
    and total.bytes == chosen.sum(at => load_at(inspections, at)?.bytes else 0)
}

spec fn is_full(total: Load, budget: Size, inspections: [Inspection], others: [Size]) -> Bool {
  total.budget_needed(false) <= budget and every at in others {
    load_at(inspections, at) is some(load)
      and if total.plus(load) returns more { more.budget_needed(false) > budget }
  }
}

pub fn total_load(inspections: [Inspection], chosen: [Size]) -> Load {
  claim is_total(result, inspections, chosen)

  var total = Load {}
  for at in chosen { total = total.plus(inspections[at].load()) }
  total
}
