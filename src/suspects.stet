// One link's guess at which pictures can't get through. A 502, a timeout or a drop looks the same
// whether the picture or the link is at fault, so the only way to tell is to try another picture.

// The positions of a claim and of one of its pictures.
pub data Spot { inspection: Size, picture: Size }

// A picture is a suspect once this many tries in a row at it have failed.
pub const failures_to_suspect = 3

// A suspect is blamed once it has this many strikes. Each takes another failure, so a link has to
// drop seven tries in a row at one picture, between its answers, to get it blamed by chance.
const strikes_to_blame = 5

// `passed_over` has the suspects that have failed since the link's last answer.
pub type Suspects {
  failures: Map<Spot, Size> = Map(),
  strikes: Map<Spot, Size> = Map(),
  pub readonly passed_over: List<Spot> = [],
}
  claim every spot in @passed_over { @failures.get(spot) is some(count) and count >= 3 }

pub fn Suspects.new() -> Suspects { Suspects {} }

pub fn Suspects.has(self, spot: Spot) -> Bool {
  @failures.get(spot) is some(count) and count >= failures_to_suspect
}

pub fn Suspects.add_failure(edit self, spot: Spot) {
  @failures.get_or_insert(spot, 0) += 1
  if @has(spot) { @passed_over.push_unique(spot) }
}

// A piece of this picture got through, on either link. If it was a suspect then the link must have
// been at fault, which clears the others too.
pub fn Suspects.clear(edit self, spot: Spot) {
  if @has(spot) { self = Suspects() } else { @forget(spot) }
}

pub fn Suspects.forget(edit self, spot: Spot) {
  _ = @failures.swap_remove(spot)
  _ = @strikes.swap_remove(spot)
  @passed_over.retain(other => other != spot)
}

// Gives a strike to each picture that's been passed over, and its turn back. Returns those that are
// now to blame.
pub fn Suspects.strike(edit self) -> List<Spot> {
  claim @passed_over.is_empty()

  var blamed = List<Spot>()
  for spot in replace(edit @passed_over, []) {
    edit count = @strikes.get_or_insert(spot, 0)
    count += 1
    if count >= strikes_to_blame { blamed.push(spot) }
  }

  blamed
}

// Gives a picture that's been passed over its turn back, with no strike.
pub fn Suspects.recall(edit self, spot: Spot) { @passed_over.retain(other => other != spot) }

// Whether each picture that's been passed over was already failing when another got through.
pub fn Suspects.have_all_been_struck(self) -> Bool { @passed_over.all(spot => @strikes.has(spot)) }

pub spec fn Suspects.has_no_strikes(self) -> Bool { @strikes.is_empty() }
