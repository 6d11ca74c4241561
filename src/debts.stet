// Which claims the satellite has turned to from each failing picture. That picture's retries have
// to leave enough of the allowance for them. Unlike a suspicion, this outlasts an outage.
import ./budget { Budget }
import ./cost { Load }
import ./inspection { Inspection }
import ./suspects { Spot, failures_to_suspect }

// A picture's tries since the satellite last had one of them answered. `dearest` is the most that
// any counted for, and `owed` has the positions of the claims.
data Debt { failures: Size = 0, dearest: Size = 0, owed: List<Size> = [] }

fn Debt.is_failing(self) -> Bool { @failures >= failures_to_suspect }

pub type Debts { by_picture: Map<Spot, Debt> = Map() }

pub fn Debts.new() -> Debts { Debts {} }

pub fn Debts.is_owed(self, inspection: Size) -> Bool {
  @by_picture.any((_, debt) => debt.owed.has(inspection))
}

pub fn Debts.add_failure(edit self, spot: Spot, bytes: Size) {
  edit debt = @by_picture.get_or_insert(spot, Debt {})
  debt.failures += 1
  debt.dearest = max(debt.dearest, bytes)
}

// Once another claim's picture is failing, this claim's own failing pictures owe it too. Otherwise
// they'd spend what the other had to leave.
pub fn Debts.add_answer(edit self, spot: Spot) {
  _ = @by_picture.swap_remove(spot)
  if not @by_picture.any(
    (other, debt) => debt.is_failing() and other.inspection != spot.inspection
  ) {
    return
  }

  for _, edit debt in @by_picture {
    if debt.is_failing() { debt.owed.push_unique(spot.inspection) }
  }
}

// The failing pictures that the satellite can't afford to try again for now.
pub fn Debts.withheld(self, inspections: [Inspection], budget: Budget) -> List<Spot> {
  @by_picture.filter_map((spot, debt) => {
    if @would_overspend(spot, debt, inspections, budget) { spot } else { none }
  })
}

// Whether another failure at this picture could leave too little for the claims that it owes. That
// may count for as much as a drop does, or as an earlier one did, and lose the connection.
fn Debts.would_overspend(
  self,
  spot: Spot,
  debt: Debt,
  inspections: [Inspection],
  budget: Budget,
) -> Bool {
  picture = inspections[spot.inspection].pictures[spot.picture]
  if picture.status is not :open { return false }
  piece = picture.pieces.find(:unsent) else return false
  retry = inspections[spot.inspection].most_bytes(spot.picture, piece)
  owed = @load_owed(debt, inspections, budget)
  owed.tries > 0 and max(retry, debt.dearest) + owed.budget_needed(false) > budget.bytes
}

// What it takes to finish the claims that a failing picture owes, without any picture that's in
// debt. One that's out of reach even so is left out.
fn Debts.load_owed(self, debt: Debt, inspections: [Inspection], budget: Budget) -> Load {
  var total = Load {}
  for at in debt.owed.filter(at => not inspections[at].is_ready()) {
    var rest = copy inspections[at]
    for spot, other in @by_picture {
      if spot.inspection == at and not other.owed.is_empty() { rest.blame(spot.picture) }
    }

    if budget.can_finish(rest) { total = total.plus(rest.load()) }
  }

  total
}
