// Decides which piece a link sends next. A link asks again after every piece, so a picture that
// has become required never waits for more than one.
//
// There are several ways in which work that isn't getting through loses its turn:
// - A link *passes over* a picture that has failed there three times, until its next answer. That
//   answer gives the picture a strike, and its turn back (suspects.stet).
// - The satellite, alone, *withholds* a failing picture's retry while another failure could leave
//   too little for a claim that it has turned to (debts.stet).
// - A link *avoids* the pictures that it's passing over or withholding. They stay required, so the
//   other link may still send them, and what this one sends in their place is *out of turn*.
// - A picture is *set aside* after three refusals, two sendings with no verdict, or being *blamed*,
//   which takes five strikes. Neither link sends it then, and its claim's pictures are chosen
//   without it until it gets another chance (chances.stet).
// - A link *defers* a whole claim that it has had refused six times in a row. That only moves the
//   claim down this link's order, and its pictures stay as they are (refusals.stet).
part schedule/order, schedule/spending, schedule/detours, schedule/judging

import ./budget { Budget }
import ./chances { Chances, are_stuck, keeps_open }
import ./cost { Load }
import ./debts { Debts }
import ./forecast { Forecast }
import ./inspection { Inspection, has_no_new_acceptance, is_acknowledged, is_ruled_out }
import ./link { Link, LinkState }
import ./lists { positions }
import ./picture { Answer, Need, Outcome, Picture, Status }
import ./selection { Role }
import ./suspects { Spot, Suspects }

// The positions of a claim, of one of its pictures, and of one of that picture's pieces.
pub data Job { inspection: Size, picture: Size, piece: Size, is_out_of_turn: Bool = false }

fn Job.spot(self) -> Spot { Spot { inspection: @inspection, picture: @picture } }

pub type Schedule {
  pub readonly inspections: List<Inspection>,
  is_phone_open: Bool,
  satellite_budget: Size,
  promised: List<Size>,  // the claims that `plan` had under "To send", while its assumptions hold
  in_flight: List<Job> = [],
  sends_optional: Bool = true,
  chances: Chances = Chances(),
  links: [LinkState; 2] = [LinkState {}, LinkState {}],  // in the order of Link's cases
  debts: Debts = Debts(),
}
  claim every method except [finish, settle] {
    @inspections.size == old @inspections.size and every at, now in @inspections {
      has_no_new_acceptance((old @inspections)[at].pictures, now.pictures)
    }
  }
  // So a picture that was rejected or ruled out never becomes open again.
  claim every method {
    @inspections.size == old @inspections.size
      and every at, now in @inspections { now.follows(old @inspections[at]) }
  }

pub fn Schedule.new(
  take inspections: List<Inspection>,
  has_phone: Bool = true,
  satellite_budget: Size = 0,
) -> Schedule {
  claim result.inspections == old inspections
  claim result.promised == Forecast(old inspections, satellite_budget).to_send

  promised = Forecast(inspections, satellite_budget).to_send
  Schedule { inspections, is_phone_open: has_phone, satellite_budget, promised }
}

// Returns the piece for this link to send now, and keeps it from the other until `finish`.
pub fn Schedule.begin(edit self, link: Link) -> Job? {
  // While any required piece could be sent, the phone sends one. Only then is it free for others.
  claim if link is :phone and old @is_phone_open {
    if any inspection in old @inspections { has_required_piece(inspection) } {
      result is some(job) and (job.is_out_of_turn or (old self).is_unsent(job, :required))
    } else {
      if result is some(job) {
        not job.is_out_of_turn and (old self).is_unsent(job, :optional)
      }
    }
  } else {
    if result is some(job) {
      link is :satellite and (job.is_out_of_turn or (old self).is_unsent(job, :required))
    }
  }

  // In turn, the phone keeps to urgent claims that can be completed while any has a piece waiting,
  // unless it has had six refusals in a row for that one.
  claim if link is :phone and result is some(job) and not job.is_out_of_turn {
    chosen = (old @inspections)[job.inspection]
    every at, other in old @inspections {
      if other.is_urgent
          and other.is_completable()
          and has_required_piece(other)
          and (old self).refusal_count(link, at) < 6 {
        chosen.is_urgent and chosen.is_completable() and (old self).is_unsent(job, :required)
      }
    }
  }

  // After six refusals in a row for a claim, no other that the link could finish waits for it.
  claim if result is some(job)
      and not job.is_out_of_turn
      and (old self).refusal_count(link, job.inspection) >= 6 {
    every at, other in old @inspections {
      if other.is_completable()
          and has_required_piece(other)
          and (old self).may_take(link, at, (old self).reserved()) {
        (old self).refusal_count(link, at) >= 6
      }
    }
  }

  // A link only goes out of turn from a picture that it's avoiding. It then takes what would be
  // required of the nearest claim without such pictures, which is always for a lacking view.
  claim if result is some(job) and job.is_out_of_turn {
    rest = (old self).without((old self).avoided(link))
    (old self).required_piece(link) is some(due)
      and (old self).avoided(link).has(due.spot())
      and rest.is_unsent(job, :required)
      and rest.is_nearest(link, job.inspection)
      and (old self).fills_a_gap(job)
  }

  // No link turns to an optional picture while any view of any claim is neglected.
  claim if result is some(job) and not job.is_out_of_turn and (old self).is_unsent(job, :optional) {
    every inspection in old @inspections {
      every need in inspection.needs { not is_neglected(need, inspection.pictures) }
    }
  }

  // Nothing is sent of a picture that has a verdict, or that another's rejection has ruled out.
  claim if result is some(job) {
    pictures = (old @inspections)[job.inspection].pictures
    pictures[job.picture].status is :open and not is_ruled_out(pictures[job.picture], pictures)
  }

  // Otherwise, on either link, a required piece is one of the nearest claim's.
  claim if result is some(job) and not job.is_out_of_turn and (old self).is_unsent(job, :required) {
    (old self).is_nearest(link, job.inspection)
  }

  // The satellite's bytes only go on a lacking view of a claim that can be completed, and must fit.
  claim if link is :satellite and result is some(job) {
    (old self).fills_a_gap(job)
      and (old @inspections)[job.inspection].is_completable()
      and (old self).cost_of(job) <= old @satellite_budget
  }

  // Alone, it only spends on a claim that it can finish. Out of turn, that's without the pictures
  // that it's avoiding.
  claim if (old self).is_alone(link) and result is some(job) {
    rest = (old self).without((old self).avoided(link))
    if job.is_out_of_turn { rest.buys_whole(job) } else { (old self).buys_whole(job) }
  }

  // A retry that could cost another claim its bytes is only made if nothing else can be sent, even
  // if the phone drops its piece.
  claim if result is some(job) and (old self).withheld(link).has(job.spot()) {
    (old self).without((old self).withheld(link)).pick(link) is none
      and not (old self).awaits_phone(link)
  }

  // While the promised claims fit, it only turns to another if they'd all still fit after that one.
  claim if (old self).is_alone(link) and result is some(job) and not job.is_out_of_turn {
    promised = forecast.total_load(old @inspections, old @promised)
    if (old self).budget().can_afford(promised) and not (old @promised).has(job.inspection) {
      (old self).budget().can_afford(promised.plus((old @inspections)[job.inspection].load()))
    }
  }

  // Alone, it only leaves a claim waiting that it may take while the phone has a piece on its way.
  claim if (old self).is_alone(link) and result is none and (old @in_flight).is_empty() {
    every at, inspection in old @inspections {
      not (has_required_piece(inspection) and (old self).may_take(link, at, (old self).reserved()))
    }
  }

  // While it's helping, it only leaves a claim waiting that can be completed if the budget is too
  // low for one of the nearest pieces.
  claim if link is :satellite and not (old self).is_alone(link) and result is none {
    every inspection in old @inspections {
      if has_required_piece(inspection) and inspection.is_completable() {
        any job: Job {
          (old self).is_unsent(job, :required)
            and (old self).is_nearest(link, job.inspection)
            and (old self).cost_of(job) + (old self).kept_back(job) > old @satellite_budget
        }
      }
    }
  }

  job = try @choose(link)
  @inspections[job.inspection].begin(job.picture, job.piece)
  @in_flight.push(job)
  job
}

// An idle link stays while a piece is in flight, since its outcome may bring more work.
pub fn Schedule.is_over(self) -> Bool {
  // While there's a phone, the run doesn't end with a view neglected.
  claim if result and @is_phone_open {
    every inspection in @inspections {
      every need in inspection.needs { not is_neglected(need, inspection.pictures) }
    }
  }

  @in_flight.is_empty() and Link.all.all(link => @pick(link) is none)
}

pub fn Schedule.has_only_optional_left(self) -> Bool {
  claim if result {
    every inspection in @inspections { not has_required_piece(inspection) }
  }

  @in_flight.is_empty() and @required_piece(:phone) is none and @optional_piece() is not none
}

pub fn Schedule.drop_optional(edit self) { @sends_optional = false }

pub fn Schedule.close(edit self, link: Link) {
  match link {
    :phone => @is_phone_open = false
    :satellite => @satellite_budget = 0
  }
}

fn Schedule.is_required(self, job: Job) -> Bool {
  @inspections.get(job.inspection)?.roles.get(job.picture) == Role.required
}

pub fn Schedule.is_optional(self, job: Job) -> Bool {
  @inspections[job.inspection].roles[job.picture] is :optional and not job.is_out_of_turn
}

fn Schedule.was_answered(self, link: Link) -> Bool { @links[Int(link)].latest is :answered }
