// What the office has refused on one link. Claims are given by their positions.
import ./suspects { Spot }

// A claim is deferred once it has had this many refusals in a row, whichever its pictures.
pub const refusals_to_defer = 6

// A claim's refusals since its last answer. `latest` is the last one's number on this link.
data Streak { count: Size = 0, latest: Size = 0, pictures: List<Size> = [] }

pub type Refusals { streaks: Map<Size, Streak> = Map(), total: Size = 0 }

pub fn Refusals.new() -> Refusals { Refusals {} }

pub fn Refusals.count(self, inspection: Size) -> Size { @streaks.get(inspection)?.count else 0 }

// Claims with a lower rank go first. It's 0 unless the claim is deferred. Those that are take
// turns, so that one which is always refused can't keep the link from one that no longer would be.
pub fn Refusals.deferral_rank(self, inspection: Size) -> Int {
  claim result >= 0 and (result > 0) == (@count(inspection) >= 6)

  streak = @streaks.get(inspection) else return 0
  if streak.count >= refusals_to_defer { 1 + streak.latest } else { 0 }
}

pub fn Refusals.has(self, spot: Spot) -> Bool {
  @streaks.get(spot.inspection) is some(streak) and streak.pictures.has(spot.picture)
}

pub fn Refusals.add(edit self, spot: Spot) {
  claim every other: Size {
    @count(other) == (old self).count(other) + if other == spot.inspection { 1 } else { 0 }
  }

  @total += 1
  edit streak = @streaks.get_or_insert(spot.inspection, Streak {})
  streak.count += 1
  streak.latest = @total
  streak.pictures.push_unique(spot.picture)
}

// A piece of this claim has been answered, on either link.
pub fn Refusals.clear(edit self, inspection: Size) {
  claim every other: Size {
    @count(other) == if other == inspection { 0 } else { (old self).count(other) }
  }

  _ = @streaks.swap_remove(inspection)
}
