// An insurance claim's evidence. It's called an inspection here, as `claim` is a word of Stet's.
import ./picture { Need, Picture }
import ./plan { Role }

pub type Inspection {
  pub readonly id: Text,
  pub readonly needs: List<Need>,
  pub readonly pictures: List<Picture>,
  pub readonly roles: List<Role>,
}
  // Every view that can still be covered has a picture that's acknowledged or required.
  claim plan.is_sufficient(@needs, @pictures, @roles)

pub fn Inspection.new(
  take id: Text,
  take needs: List<Need>,
  take pictures: List<Picture>,
) -> Inspection {
  roles = plan.roles(needs, pictures)
  Inspection { id, needs, pictures, roles }
}

// The first rule, in SPEC.md's words.
pub spec fn is_acknowledged(need: Need, pictures: [Picture]) -> Bool {
  any picture in pictures {
    picture.status is :accepted
      and picture.label.shows.has(need.view)
      and picture.label.quality >= need.quality
  }
}

fn is_met(need: Need, pictures: [Picture]) -> Bool {
  claim result == is_acknowledged(need, pictures)

  pictures.any(picture => picture.status is :accepted and picture.covers(need))
}

pub fn Inspection.lacking(self) -> List<Need> {
  claim result == @needs.filter(need => not is_acknowledged(need, @pictures))

  @needs.filter(need => not is_met(need, @pictures))
}

pub fn Inspection.is_ready(self) -> Bool {
  claim result == every need in @needs { is_acknowledged(need, @pictures) }

  @needs.all(need => is_met(need, @pictures))
}
