// Works out which claims the satellite would finish alone, if all went well.
import ./cost { Load }
import ./cover { positions }
import ./inspection { Inspection }

// The positions of the claims that aren't ready and can be completed, each list in sending order.
pub data Forecast { to_send: List<Size>, beyond: List<Size> }

// With no budget, nothing is beyond it.
pub fn Forecast.new(inspections: [Inspection], budget: Size?) -> Forecast {
  var to_send = List<Size>(), beyond = List<Size>(), bought = Load {}
  for at in waiting(inspections) {
    more = bought.plus(inspections[at].load())
    if budget is some(bytes) and more.budget_needed(false) > bytes {
      beyond.push(at)
    } else {
      to_send.push(at)
      bought = more
    }
  }

  Forecast { to_send, beyond }
}

fn waiting(inspections: [Inspection]) -> List<Size> {
  positions(inspections.size)
    .filter(at => inspections[at].can_be_completed() and not inspections[at].is_ready())
    .sorted_by(at => inspections[at].rank())
}

// The least allowance that finishes all the claims that can be completed, or the urgent ones, which
// go first. Returns none if no such claim is waiting.
pub fn least_allowance(inspections: [Inspection], spent: Size, only_urgent: Bool) -> Int? {
  chosen = waiting(inspections).filter(at => inspections[at].is_urgent or not only_urgent)
  if chosen.is_empty() { return none }
  spent + total_load(inspections, chosen).budget_needed(false) + cost.overrun_room
}

pub fn total_load(inspections: [Inspection], chosen: [Size]) -> Load {
  var total = Load {}
  for at in chosen { total = total.plus(inspections[at].load()) }
  total
}
