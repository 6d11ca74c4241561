// Which claims the satellite has turned to from each failing picture. That picture's retries have
// to leave enough of the allowance for them. Unlike a suspicion, this outlasts an outage.
import ./suspects { Spot, failures_to_suspect }

// A picture's tries since the satellite last had one of them answered. `dearest` is the most that
// any counted for, and `owed` has the positions of the claims.
pub data Debt { failures: Size = 0, dearest: Size = 0, owed: List<Size> = [] }

fn Debt.is_failing(self) -> Bool { @failures >= failures_to_suspect }

pub type Debts { pub readonly by_picture: Map<Spot, Debt> = Map() }

pub fn Debts.new() -> Debts { Debts {} }

pub fn Debts.is_owed(self, inspection: Size) -> Bool {
  @by_picture.any((_, debt) => debt.owed.has(inspection))
}

pub fn Debts.add_failure(edit self, spot: Spot, bytes: Size) {
  edit debt = @by_picture.get_or_insert(spot, Debt {})
  debt.failures += 1
  debt.dearest = max(debt.dearest, bytes)
}

// Once another claim's picture is failing, this claim's own failing pictures owe it too. Otherwise
// they'd spend what the other had to leave.
pub fn Debts.add_answer(edit self, spot: Spot) {
  _ = @by_picture.swap_remove(spot)
  if not @by_picture.any(
    (other, debt) => debt.is_failing() and other.inspection != spot.inspection
  ) {
    return
  }

  for _, edit debt in @by_picture {
    if debt.is_failing() { debt.owed.push_unique(spot.inspection) }
  }
}
