// An insurance claim's evidence. It's called an inspection here, as `claim` is a word of Stet's.
import ./cost { Load }
import ./picture { Need, Outcome, Picture, Status }
import ./selection { Role }

pub type Inspection {
  pub readonly id: Text,
  pub readonly is_urgent: Bool,
  pub readonly needs: List<Need>,
  pub readonly pictures: List<Picture>,
  pub readonly roles: List<Role>,
}
  // Every view that can still be covered has a picture that's acknowledged or required.
  claim selection.is_sufficient(@needs, @pictures, @roles)
  // A picture is only required if a view would otherwise have none.
  claim selection.is_minimal(@needs, @pictures, @roles)
  // No size of a photograph is in play once the office has rejected one that's as good, unless it
  // had accepted this one.
  claim every picture in @pictures {
    not (picture.is_in_play() and is_ruled_out(picture, @pictures))
  }
  claim every method { @follows(old self) }
  // Only the end of a try can make a picture accepted, and nothing changes what a claim needs.
  claim every method except [finish] {
    @needs == old @needs and has_no_new_acceptance(old @pictures, @pictures)
  }

pub spec fn Inspection.follows(self, before: Inspection) -> Bool {
  @id == before.id
    and @is_urgent == before.is_urgent
    and @needs == before.needs
    and @pictures.size == before.pictures.size
    and every at, now in @pictures { now.follows(before.pictures[at]) }
}

// `unusable` is about every size of a photograph, and `too_small` about those that are no better.
// Neither outweighs what the office said of the file itself.
pub spec fn is_ruled_out(picture: Picture, pictures: [Picture]) -> Bool {
  not picture.was_accepted and any other in pictures {
    other.label.photo == picture.label.photo
      and (other.status is :rejected(:unusable)
        or (other.status is :rejected(:too_small) and picture.label.quality <= other.label.quality))
  }
}

pub spec fn has_no_new_acceptance(before: [Picture], after: [Picture]) -> Bool {
  after.size == before.size and every at, now in after {
    now.label == before[at].label and if now.status is :accepted { before[at].status is :accepted }
  }
}

pub fn Inspection.new(
  take id: Text,
  take needs: List<Need>,
  take pictures: List<Picture>,
  is_urgent: Bool = false,
) -> Inspection {
  claim result.is_urgent == is_urgent
  claim result.needs == old needs and has_no_new_acceptance(old pictures, result.pictures)
  claim result.id == old id and every at, now in result.pictures {
    now.follows(old pictures[at])
      and (now.status == old pictures[at].status or is_ruled_out(now, result.pictures))
  }

  heed_rejections(edit pictures)
  roles = selection.roles(needs, pictures)
  Inspection { id, is_urgent, needs, pictures, roles }
}

// The first rule, in SPEC.md's words.
pub spec fn is_acknowledged(need: Need, pictures: [Picture]) -> Bool {
  any picture in pictures {
    picture.status is :accepted
      and picture.label.shows.has(need.view)
      and picture.label.quality >= need.quality
  }
}

fn is_met(need: Need, pictures: [Picture]) -> Bool {
  claim result == is_acknowledged(need, pictures)

  pictures.any(picture => picture.status is :accepted and picture.covers(need))
}

pub fn Inspection.lacking(self) -> List<Need> {
  claim result == @needs.filter(need => not is_acknowledged(need, @pictures))

  @needs.filter(need => not is_met(need, @pictures))
}

pub spec fn Inspection.is_covered(self) -> Bool {
  every need in @needs { is_acknowledged(need, @pictures) }
}

pub fn Inspection.is_ready(self) -> Bool {
  claim result == @is_covered()

  @needs.all(need => is_met(need, @pictures))
}

// Whether each view has a good enough picture that the office has, or could still be sent.
pub spec fn Inspection.is_completable(self) -> Bool {
  every need in @needs {
    any picture in @pictures {
      picture.status is :accepted | :open
        and picture.label.shows.has(need.view)
        and picture.label.quality >= need.quality
    }
  }
}

pub fn Inspection.can_be_completed(self) -> Bool {
  claim result == @is_completable()

  @needs.all(need => selection.is_possible(need, @pictures))
}

// How far a claim is from complete: the bytes of its required pictures that the office lacks.
pub spec fn Inspection.distance(self) -> Int {
  range_list(0, @pictures.size).sum(at => {
    if @roles[at] is :required { @pictures[at].unconfirmed() } else { 0 }
  })
}

pub fn Inspection.bytes_left(self) -> Int {
  claim result == @distance()

  var total = 0
  for at, picture in @pictures {
    if @roles[at] is :required { total += picture.bytes_left() }
  }

  total
}

// The most that a try at one of its pieces can take.
pub fn Inspection.most_bytes(self, picture: Size, piece: Size) -> Size {
  cost.at_most(@id, @pictures[picture].label, @pictures[picture].size_of_piece(piece))
}

// The tries that would send what the office lacks of the required pictures.
pub fn Inspection.load(self) -> Load {
  // A budget that can finish the claim has room for a try at any of its pieces.
  claim every at, picture in @pictures {
    every piece, progress in picture.pieces {
      if @roles[at] is :required and progress is not :stored {
        result.has_room_for(cost.at_most(@id, picture.label, picture.size_of_piece(piece)))
      }
    }
  }

  var total = Load {}
  for at, picture in @pictures {
    if @roles[at] is not :required { continue }
    head = cost.request_head(@id, picture.label)
    for piece, progress in picture.pieces {
      if progress is :stored { continue }
      total = total.plus(cost.one_try(head + picture.size_of_piece(piece)))
    }
  }

  total
}

// The order of the claims, lowest first. One that can't be completed comes after all that can, even
// if it's urgent. Taking the one with the least left to send makes the most of them ready by
// whenever the battery dies.
pub fn Inspection.rank(self) -> (Bool, Bool, Int) {
  (not @can_be_completed(), not @is_urgent, @bytes_left())
}

pub fn Inspection.can_reopen(self) -> Bool { @pictures.any(picture => picture.can_reopen()) }

pub fn Inspection.begin(edit self, picture: Size, piece: Size) { @pictures[picture].begin(piece) }

pub fn Inspection.put_back(edit self, picture: Size, piece: Size) {
  @pictures[picture].put_back(piece)
}

pub fn Inspection.finish(edit self, picture: Size, piece: Size, outcome: Outcome) {
  // No picture becomes accepted but the one that the office has just accepted.
  claim @needs == old @needs and @pictures.size == old @pictures.size
  claim every at, now in @pictures {
    now.label == old @pictures[at].label
      and if now.status is :accepted and old @pictures[at].status is not :accepted {
        at == picture and outcome is :answered(:accepted)
      }
  }

  // A rejection takes its picture out of play, but no other that might do in its place.
  claim if outcome is :answered(:rejected(_)) { not @pictures[picture].is_in_play() }
  claim every at, now in @pictures {
    at == picture or now.status == old @pictures[at].status or is_ruled_out(now, @pictures)
  }

  before = copy @pictures[picture].status
  @pictures[picture].finish(piece, outcome)
  if @roles[picture] is :required and outcome is :answered(:accepted) {
    @roles[picture] = :spare
    return @reselect_unless_dearer()
  }

  // Mere progress only makes the required pictures cheaper, so they stay as they are.
  if @pictures[picture].status == before and outcome is not :refused(_) { return }
  heed_rejections(edit @pictures)
  @roles = selection.roles(@needs, @pictures)
}

// With less left to send, the search may find a smaller set. But it may also break a tie another
// way, and the satellite has counted on the rest of this one.
pub fn Inspection.reselect_unless_dearer(edit self) {
  claim identical(@pictures, old @pictures)
  claim @distance() <= (old self).distance() and @load().bytes <= (old self).load().bytes

  (left, load) = (@bytes_left(), @load())
  kept = replace(edit @roles, selection.roles(@needs, @pictures))
  if @bytes_left() > left or @load().bytes > load.bytes { @roles = kept }
}

pub fn Inspection.blame(edit self, picture: Size) {
  claim @pictures.size == old @pictures.size and every at, now in @pictures {
    before = old @pictures[at]
    now.pieces == before.pieces
      and now.status
        == if at == picture and before.status is :open {
          Status.set_aside(:kept_failing)
        } else {
          before.status
        }
  }

  @pictures[picture].blame()
  @roles = selection.roles(@needs, @pictures)
}

// Gives the pictures that were set aside another chance.
pub fn Inspection.reopen(edit self) {
  claim @pictures.size == old @pictures.size and every at, now in @pictures {
    if old @pictures[at].status is :open { now.status is :open }
  }

  if not @can_reopen() { return }
  for edit picture in @pictures { picture.reopen() }
  @roles = selection.roles(@needs, @pictures)
}

fn heed_rejections(edit pictures: [Picture]) {
  claim pictures.size == old pictures.size
  claim every at, now in pictures {
    before = old pictures[at]
    now.follows(before)
      and now.status
        == if before.is_in_play() and is_ruled_out(before, old pictures) {
          Status.ruled_out
        } else {
          before.status
        }
  }

  for at in 0..pictures.size {
    :rejected(reason) = pictures[at].status else continue
    label = copy pictures[at].label
    for edit other in pictures { other.heed(label, reason) }
  }
}
