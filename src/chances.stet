// When the pictures that were set aside get another chance, since the trouble may have been the
// office's or the link's. Claims are given by their positions.
import ./budget { Budget }
import ./inspection { Inspection }

// `taken` has the claims that have had another chance since the last verdict.
pub type Chances { taken: Set<Size> = Set() }

pub fn Chances.new() -> Chances { Chances {} }

// It takes a verdict, on any picture, to earn a claim its next chance.
pub fn Chances.renew(edit self) { @taken.clear() }

pub fn Chances.give(edit self, edit inspections: List<Inspection>, claims: [Size]) {
  claim keeps_open(old inspections, inspections)

  due = claims.filter(at => not @taken.has(at))
  if not due.any(at => inspections[at].can_reopen()) { return }
  for at in due { inspections[at].reopen() }
  @taken.extend(due)
}

pub spec fn keeps_open(before: [Inspection], after: [Inspection]) -> Bool {
  after.size == before.size and every at, now in after {
    now.pictures.size == before[at].pictures.size and every n, picture in now.pictures {
      if before[at].pictures[n].status is :open { picture.status is :open }
    }
  }
}

// Whether none of these claims can be made ready, or the satellite is alone and could only finish
// one by a picture that was set aside. `alone` is its budget, or none while the phone is working.
pub fn are_stuck(inspections: [Inspection], claims: [Size], alone: Budget?) -> Bool {
  unready = claims.filter(at => not inspections[at].is_ready())
  if not unready.any(at => inspections[at].can_be_completed()) { return true }
  budget = alone else return false
  not unready.any(at => budget.can_finish(inspections[at]))
    and unready.any(at => budget.can_finish_if_reopened(inspections[at]))
}
