// Decides which of a claim's pictures are required, which are optional and which aren't sent.
import ./cover { Offer }
import ./lists { positions }
import ./picture { Need, Picture }

pub type Role = required | optional | spare

// Whether a picture that meets this need is at the office, or could still be sent.
pub fn is_possible(need: Need, pictures: [Picture]) -> Bool {
  pictures.any(picture => picture.status is :accepted | :open and picture.covers(need))
}

// Whether a picture that meets this need is at the office, or is required.
pub fn is_selected(need: Need, pictures: [Picture], roles: [Role]) -> Bool {
  require roles.size == pictures.size

  any at in 0..pictures.size {
    (pictures[at].status is :accepted or (pictures[at].status is :open and roles[at] is :required))
      and pictures[at].covers(need)
  }
}

pub spec fn is_sufficient(needs: [Need], pictures: [Picture], roles: [Role]) -> Bool {
  roles.size == pictures.size and every need in needs {
    if is_possible(need, pictures) { is_selected(need, pictures, roles) }
  }
}

// Whether this picture meets a need that no other accepted or required picture does.
pub spec fn is_needed(at: Size, needs: [Need], pictures: [Picture], roles: [Role]) -> Bool {
  roles.size == pictures.size and at < pictures.size and any need in needs {
    pictures[at].covers(need) and every other, picture in pictures {
      if other != at and picture.covers(need) {
        picture.status is not :accepted
          and (picture.status is not :open or roles[other] is not :required)
      }
    }
  }
}

// Whether every required picture can be sent, and none of them could be left out.
pub spec fn is_minimal(needs: [Need], pictures: [Picture], roles: [Role]) -> Bool {
  roles.size == pictures.size and every at, role in roles {
    if role is :required {
      pictures[at].status is :open and is_needed(at, needs, pictures, roles)
    }
  }
}

// Returns a role for each picture.
pub fn roles(needs: [Need], pictures: [Picture]) -> List<Role> {
  claim is_sufficient(needs, pictures, result)
  claim is_minimal(needs, pictures, result)

  // Everything starts as required, and is let off if the rest will do. The search only sets the
  // order, so a mistake in it could cost bytes, but couldn't leave a view uncovered.
  var chosen = List.filled(pictures.size, Role.required)
  order = order_of_dropping(needs, pictures)
  for turn, at in order {
    invariant is_sufficient(needs, pictures, chosen)
    invariant every done in order[..turn] {
      if chosen[done] is :required {
        pictures[done].status is :open and is_needed(done, needs, pictures, chosen)
      }
    }

    invariant every later in order[turn..] { chosen[later] is :required }

    chosen[at] = :spare
    if needs.any(need => pictures[at].covers(need) and not is_selected(need, pictures, chosen)) {
      if pictures[at].status is :open { chosen[at] = :required }
    }
  }

  for at in optional_pictures(pictures, chosen) {
    if chosen[at] is :spare { chosen[at] = :optional }
  }

  chosen
}

// Every picture's position, with those of the cheapest set last, and otherwise the largest first.
fn order_of_dropping(needs: [Need], pictures: [Picture]) -> List<Size> {
  claim is_permutation(result, positions(pictures.size))

  unmet =
    needs.filter(need => not pictures.any(one => one.status is :accepted and one.covers(need)))
  offers = pictures.map(picture => {
    var covers = List<Size>()
    for at, need in unmet {
      if picture.status is :open and picture.covers(need) { covers.push(at) }
    }

    Offer { cost: picture.bytes_left(), covers }
  })

  cheapest = cover.cheapest(unmet.size, offers)
  positions(pictures.size).sorted_by(at => (cheapest.has(at), -offers[at].cost))
}

// The smallest size of each photograph that the office wouldn't otherwise see. A size that it has
// refused is left for the next run, but stays open in case a claim comes to need it.
fn optional_pictures(pictures: [Picture], chosen: [Role]) -> List<Size> {
  positions(pictures.size)
    .group_by(at => pictures[at].label.photo)
    .values()
    .filter(
      sizes => not sizes.any(at => chosen[at] is :required or pictures[at].status is :accepted)
    )
    .filter_map(sizes => {
      open = sizes.filter(at => pictures[at].status is :open and not pictures[at].was_refused())
      open.find_min_by(at => pictures[at].bytes_left()).map(smallest => open[smallest])
    })
}
