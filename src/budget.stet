// What the satellite can pay for.
import ./cost { Load }
import ./inspection { Inspection }

// `bytes` is what's left of the allowance, less the room for a long reply. `is_connected` is true
// if the next try needs no handshake.
pub data Budget { bytes: Size, is_connected: Bool }

pub fn Budget.can_afford(self, load: Load) -> Bool { load.budget_needed(@is_connected) <= @bytes }

// Whether the satellite could make this claim ready by itself.
pub fn Budget.can_finish(self, inspection: Inspection) -> Bool {
  inspection.can_be_completed() and @can_afford(inspection.load())
}

// Whether it could finish this claim if the pictures that were set aside had another chance.
pub fn Budget.can_finish_if_reopened(self, inspection: Inspection) -> Bool {
  if not inspection.can_reopen() { return false }
  var reopened = copy inspection
  reopened.reopen()
  @can_finish(reopened)
}
