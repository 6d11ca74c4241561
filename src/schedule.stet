// Decides which piece a link sends next. A link asks again after every piece, so a picture that
// has become required never waits for more than one.
import ./budget { Budget }
import ./chances { Chances, are_stuck, keeps_open }
import ./cost { Load }
import ./cover { positions }
import ./debts { Debts }
import ./forecast { Forecast }
import ./inspection { Inspection, has_no_new_acceptance, is_acknowledged, is_ruled_out }
import ./link { Link, LinkState }
import ./picture { Answer, Need, Outcome, Picture, Status }
import ./plan { Role }
import ./suspects { Spot, Suspects }

// The positions of a claim, of one of its pictures, and of one of that picture's pieces.
pub data Job { inspection: Size, picture: Size, piece: Size, is_out_of_turn: Bool = false }

fn Job.spot(self) -> Spot { Spot { inspection: @inspection, picture: @picture } }

pub type Schedule {
  pub readonly inspections: List<Inspection>,
  is_phone_open: Bool,
  satellite_budget: Size,
  promised: List<Size>,  // the claims that `plan` had under "To send", while its assumptions hold
  in_flight: List<Job> = [],
  sends_optional: Bool = true,
  chances: Chances = Chances(),
  links: [LinkState; 2] = [LinkState {}, LinkState {}],
  debts: Debts = Debts(),
}
  claim every method except [finish, settle] {
    @inspections.size == old @inspections.size and every at, now in @inspections {
      has_no_new_acceptance((old @inspections)[at].pictures, now.pictures)
    }
  }
  // So a picture that was rejected or ruled out never becomes open again.
  claim every method {
    @inspections.size == old @inspections.size
      and every at, now in @inspections { now.follows(old @inspections[at]) }
  }

pub fn Schedule.new(
  take inspections: List<Inspection>,
  has_phone: Bool = true,
  satellite_budget: Size = 0,
) -> Schedule {
  claim result.inspections == old inspections
  claim result.promised == Forecast(old inspections, satellite_budget).to_send

  promised = Forecast(inspections, satellite_budget).to_send
  Schedule { inspections, is_phone_open: has_phone, satellite_budget, promised }
}

// Whether a required picture has a piece that's neither at the office nor on its way.
spec fn has_required_piece(inspection: Inspection) -> Bool {
  any at, picture in inspection.pictures {
    inspection.roles[at] is :required and picture.status is :open and picture.pieces.has(:unsent)
  }
}

// Whether a view is lacking, and nothing for it is on its way, though something could be. This
// doesn't look at the plan, so it would catch a plan that called a needed picture optional.
spec fn is_neglected(need: Need, pictures: [Picture]) -> Bool {
  (any picture in pictures { picture.status is :open and picture.covers(need) })
    and not any picture in pictures {
      picture.covers(need)
        and (picture.status is :accepted
          or (picture.status is :open and not picture.pieces.has(:unsent)))
    }
}

// The fourth rule: of the claims that this link may take, none with a piece waiting comes before
// this one.
spec fn Schedule.is_nearest(self, link: Link, at: Size) -> Bool {
  chosen = @inspections.get(at) else return false
  @may_take(link, at, @reserved()) and every place, other in @inspections {
    if has_required_piece(other) and @may_take(link, place, @reserved()) {
      is_as_near(chosen, other, @delay(link, at) - @delay(link, place), at <= place)
    }
  }
}

spec fn is_as_near(one: Inspection, other: Inspection, extra_delay: Int, wins_tie: Bool) -> Bool {
  if one.is_completable() != other.is_completable() { return one.is_completable() }
  if extra_delay != 0 { return extra_delay < 0 }
  if one.is_urgent != other.is_urgent { return one.is_urgent }
  if one.distance() != other.distance() { return one.distance() < other.distance() }
  wins_tie
}

pub fn Schedule.refusal_count(self, link: Link, at: Size) -> Size {
  @links[Int(link)].refusals.count(at)
}

fn Schedule.delay(self, link: Link, at: Size) -> Int { @links[Int(link)].refusals.delay(at) }

fn Schedule.is_deferred(self, link: Link, at: Size) -> Bool { @delay(link, at) > 0 }

// The order of the claims on this link, lowest first. One that it has deferred comes after the
// others that can be completed, even if it's urgent.
fn Schedule.rank(self, link: Link, at: Size) -> (Bool, Int, Bool, Int) {
  (is_hopeless, is_ordinary, bytes_left) = @inspections[at].rank()
  (is_hopeless, @delay(link, at), is_ordinary, bytes_left)
}

fn Schedule.was_answered(self, link: Link) -> Bool { @links[Int(link)].latest is :answered }

// Whether this is the satellite, and it can't count on the phone to finish what it starts.
fn Schedule.is_alone(self, link: Link) -> Bool { link is :satellite and not @was_answered(:phone) }

// An answered try leaves its connection open.
fn Schedule.budget(self) -> Budget {
  Budget { bytes: @satellite_budget, is_connected: @was_answered(:satellite) }
}

// What the promised claims still take, unless the budget can no longer keep the promise.
fn Schedule.reserved(self) -> Load {
  load = forecast.total_load(@inspections, @promised)
  if @budget().can_afford(load) { load } else { Load {} }
}

// Alone, the satellite only buys whole claims. A run that proves cheaper than its plan may come to
// afford a claim that wasn't promised, which mustn't take what's reserved for those that were.
fn Schedule.may_take(self, link: Link, at: Size, reserved: Load) -> Bool {
  if not @is_alone(link) { return true }
  @budget().can_finish(@inspections[at])
    and (@promised.has(at) or @budget().can_afford(reserved.plus(@inspections[at].load())))
}

// Returns the first unsent piece of a picture, if the picture has this role.
fn Schedule.piece_of(self, inspection: Size, picture: Size, role: Role) -> Job? {
  chosen = @inspections[inspection].pictures[picture]
  if @inspections[inspection].roles[picture] != role or chosen.status is not :open { return none }
  Job { inspection, picture, piece: try chosen.pieces.find(:unsent) }
}

fn Schedule.required_piece_of(self, inspection: Size) -> Job? {
  claim (result is not none) == has_required_piece(@inspections[inspection])
  claim if result is some(job) {
    job.inspection == inspection and not job.is_out_of_turn and @is_unsent(job, :required)
  }

  for picture in 0..@inspections[inspection].pictures.size {
    if @piece_of(inspection, picture, :required) is some(job) { return job }
  }

  none
}

spec fn Schedule.is_waiting(self, job: Job) -> Bool {
  inspection = @inspections.get(job.inspection) else return false
  picture = inspection.pictures.get(job.picture) else return false
  picture.status is :open and picture.pieces.get(job.piece) == :unsent
}

spec fn Schedule.is_unsent(self, job: Job, role: Role) -> Bool {
  @is_waiting(job) and @inspections[job.inspection].roles.get(job.picture) == role
}

fn Schedule.required_piece(self, link: Link) -> Job? {
  claim (result is not none) == any at, inspection in @inspections {
    has_required_piece(inspection) and @may_take(link, at, @reserved())
  }

  claim if result is some(job) {
    not job.is_out_of_turn and @is_unsent(job, :required) and @is_nearest(link, job.inspection)
  }

  reserved = @reserved()
  var best: Job? = none
  for at in 0..@inspections.size {
    job = @required_piece_of(at) else continue
    if best is some(rival) and @rank(link, rival.inspection) <= @rank(link, at) { continue }
    if @may_take(link, at, reserved) { best = job }
  }

  best
}

// The smallest optional picture goes first.
fn Schedule.optional_piece(self) -> Job? {
  claim if result is some(job) { not job.is_out_of_turn and @is_unsent(job, :optional) }

  if not @sends_optional { return none }
  var best: Job? = none, least = 0
  for at, inspection in @inspections {
    for picture in 0..inspection.pictures.size {
      job = @piece_of(at, picture, :optional) else continue
      left = inspection.pictures[picture].bytes_left()
      if best is none or left < least { (best, least) = (job, left) }
    }
  }

  best
}

fn Schedule.cost_of(self, job: Job) -> Size {
  @inspections[job.inspection].most_bytes(job.picture, job.piece)
}

// Before it helps with the next claim, the satellite keeps back enough for a piece of another that
// the phone is carrying. If the phone then drops that piece, the allowance hasn't gone on two
// claims and completed neither.
fn Schedule.kept_back(self, job: Job) -> Int {
  claim result >= 0
  claim if every other in @in_flight {
    other.inspection == job.inspection or not @is_required(other)
  } {
    result == 0
  }

  @in_flight
    .filter(
      other => other.inspection != job.inspection
        and @inspections[other.inspection].roles[other.picture] is :required
    )
    .sum(other => @cost_of(other))
}

fn Schedule.is_required(self, job: Job) -> Bool {
  @inspections.get(job.inspection)?.roles.get(job.picture) == Role.required
}

pub fn Schedule.is_optional(self, job: Job) -> Bool {
  @inspections[job.inspection].roles[job.picture] is :optional and not job.is_out_of_turn
}

// What the satellite has to be able to afford, if it's alone, before it sends this piece: the rest
// of its claim, and of any nearer one that it may have to finish if the phone drops a piece.
fn Schedule.load_through(self, job: Job) -> Load {
  claim result.tries >= @inspections[job.inspection].load().tries
    and result.bytes >= @inspections[job.inspection].load().bytes
  claim if @in_flight.is_empty() { result == @inspections[job.inspection].load() }

  place = (@rank(:satellite, job.inspection), job.inspection)
  var total = @inspections[job.inspection].load()
  for other in @in_flight {
    is_nearer = (@rank(:satellite, other.inspection), other.inspection) < place
    if is_nearer and @may_take(:satellite, other.inspection, @reserved()) {
      total = total.plus(@inspections[other.inspection].load())
    }
  }

  total
}

fn Schedule.is_worth_satellite(self, job: Job) -> Bool {
  claim if result and @is_unsent(job, :required) { @cost_of(job) <= @satellite_budget }

  if not @inspections[job.inspection].can_be_completed() { return false }
  if @is_alone(:satellite) { return @budget().can_afford(@load_through(job)) }
  @cost_of(job) + @kept_back(job) <= @satellite_budget
}

// Whether a piece is waiting that only the budget keeps from the satellite. What's kept back
// doesn't count, as that's free again when the phone's try ends.
pub fn Schedule.is_short_of_budget(self) -> Bool {
  if @is_alone(:satellite) { return @has_work_for_satellite() and not @can_finish_any() }
  job = @required_piece(:satellite) else return false
  @inspections[job.inspection].can_be_completed() and @cost_of(job) > @satellite_budget
}

// Whether a piece is waiting that the satellite would carry if its budget had no limit.
fn Schedule.has_work_for_satellite(self) -> Bool {
  any at, inspection in @inspections {
    @required_piece_of(at) is not none and inspection.can_be_completed()
  }
}

fn Schedule.can_finish_any(self) -> Bool {
  @inspections.any(each => not each.is_ready() and @budget().can_finish(each))
}

// What's made of a try's outcome. A refusal may be the link's own, as when its URL is wrong, and
// then it isn't held against the picture.
type Judgment =
  | believed  // it's taken as it came
  | excused   // a refusal, but the other link works and could carry the piece
  | doubted   // a refusal, but from a link that has never been answered

fn Schedule.judge(self, link: Link, job: Job, outcome: Outcome) -> Judgment {
  if outcome is not :refused(_) { return :believed }
  if @excuses_refusal(link, job) { return :excused }
  if @doubts_refusal(link, job) { :doubted } else { :believed }
}

// Whether this link could carry a piece that the other was refused. The satellite is then alone.
fn Schedule.could_carry(self, link: Link, job: Job) -> Bool {
  match link {
    :phone => @is_phone_open
    :satellite => not job.is_out_of_turn
      and @is_required(job)
      and @budget().can_finish(@inspections[job.inspection])
  }
}

// Whether the other link could carry the piece, and its latest try didn't fail.
fn Schedule.excuses_refusal(self, link: Link, job: Job) -> Bool {
  other = link.other()
  @links[Int(other)].latest is not :unanswered and @could_carry(other, job)
}

// Whether nothing shows that this link reaches the office, and the other could carry the picture
// and hasn't refused it too. A size that's tried out of turn may come to be required.
fn Schedule.doubts_refusal(self, link: Link, job: Job) -> Bool {
  is_able = match link {
    :satellite => @is_phone_open
    :phone => not @is_optional(job) and @budget().can_finish(@inspections[job.inspection])
  }

  is_able
    and not @links[Int(link)].has_worked
    and not @links[Int(link.other())].refusals.has(job.spot())
}

// Whether this picture meets a view of its claim that no acknowledged picture does.
spec fn Schedule.fills_a_gap(self, job: Job) -> Bool {
  chosen = @inspections.get(job.inspection) else return false
  picture = chosen.pictures.get(job.picture) else return false
  any need in chosen.needs {
    picture.covers(need) and not is_acknowledged(need, chosen.pictures)
  }
}

// Whether the budget is enough for every piece that this job's claim lacks.
spec fn Schedule.buys_whole(self, job: Job) -> Bool {
  chosen = @inspections.get(job.inspection) else return false
  chosen.is_completable() and @budget().can_afford(chosen.load())
}

fn Schedule.pick(self, link: Link) -> Job? {
  claim if link is :satellite and result is some(job) {
    not job.is_out_of_turn
      and @fills_a_gap(job)
      and @inspections[job.inspection].is_completable()
      and @cost_of(job) <= @satellite_budget
  }

  claim if @is_alone(link) and result is some(job) { @buys_whole(job) }
  claim if @is_alone(link) and result is none and @in_flight.is_empty() {
    @required_piece(link) is none
  }

  match link {
    :phone => if @is_phone_open { @required_piece(link) else @optional_piece() } else { none }
    :satellite => if @required_piece(link) is some(job) and @is_worth_satellite(job) {
      job
    } else {
      none
    }
  }
}

// Whether these are the same claims, but that exactly these pictures can no longer be sent.
spec fn is_without(rest: [Inspection], all: [Inspection], spots: [Spot]) -> Bool {
  rest.size == all.size and every at, now in rest {
    now.follows(all[at]) and every n, picture in now.pictures {
      before = all[at].pictures[n]
      picture.pieces == before.pieces
        and picture.status
          == if before.status is :open and spots.has(Spot { inspection: at, picture: n }) {
            Status.set_aside(:kept_failing)
          } else {
            before.status
          }
    }
  }
}

// The schedule as it would be without these pictures, and without optional ones.
fn Schedule.without(self, spots: [Spot]) -> Schedule {
  claim is_without(result.inspections, @inspections, spots)
  claim result.satellite_budget == @satellite_budget and not result.sends_optional
  claim result.is_phone_open == @is_phone_open
    and every link: Link { result.was_answered(link) == @was_answered(link) }

  var inspections = copy @inspections
  for at, spot in spots {
    invariant is_without(inspections, @inspections, spots[..at])

    inspections[spot.inspection].blame(spot.picture)
  }

  Schedule { ..self, inspections, sends_optional: false }
}

fn Schedule.passed_over(self, link: Link) -> [Spot] { @links[Int(link)].suspects.passed_over }

// The failing pictures that the satellite, alone, can't afford to try again for now.
fn Schedule.withheld(self, link: Link) -> List<Spot> {
  if @is_alone(link) { @debts.withheld(@inspections, @budget()) } else { [] }
}

// The pictures that this link goes out of turn from. If that would leave it nothing, it goes back
// to those that it's passing over sooner than to one that's withheld.
fn Schedule.avoided(self, link: Link) -> List<Spot> {
  withheld = @withheld(link)
  both = withheld + @passed_over(link)
  if withheld.is_empty() or @detour(link, both) is not none { both } else { withheld }
}

// A piece that would be required if it weren't for these pictures.
fn Schedule.detour(self, link: Link, spots: [Spot]) -> Job? {
  claim if result is some(job) {
    left = @without(spots)
    job.is_out_of_turn and left.is_unsent(job, :required) and left.is_nearest(link, job.inspection)
  }

  claim if result is some(job) { @is_waiting(job) and @fills_a_gap(job) }
  claim if result is some(job) and link is :satellite {
    @inspections[job.inspection].is_completable() and @cost_of(job) <= @satellite_budget
  }

  claim if result is some(job) and @is_alone(link) { @without(spots).buys_whole(job) }

  rest = @without(spots)
  job = try rest.pick(link)
  proof gap_is_real(self, rest, job)
  Job { ..job, is_out_of_turn: true }
}

// A picture that's required once others have been set aside meets a view that was lacking before.
proof fn gap_is_real(whole: Schedule, rest: Schedule, job: Job) {
  require rest.is_unsent(job, :required), job.inspection < whole.inspections.size
  require rest.inspections[job.inspection].follows(whole.inspections[job.inspection])
  claim whole.fills_a_gap(job)
}

fn Schedule.choose(self, link: Link) -> Job? {
  due = try @pick(link)
  avoided = @avoided(link)
  if not @is_required(due) or not avoided.has(due.spot()) { return due }
  if @detour(link, avoided) is some(job) { return job }
  if @awaits_phone(link) { none } else { due }
}

// Whether the satellite is alone, and would have a detour if the phone dropped its piece. That's
// likely, and better waited for than another failure.
fn Schedule.awaits_phone(self, link: Link) -> Bool {
  claim if result { @is_alone(link) and not @in_flight.is_empty() }

  if not @is_alone(link) or @in_flight.is_empty() { return false }
  var dropped = Schedule { ..self, in_flight: [] }
  for job in @in_flight {
    dropped.inspections[job.inspection].put_back(job.picture, job.piece)
  }

  dropped.detour(link, @avoided(link)) is not none
}

fn Schedule.has_detour(self, link: Link) -> Bool {
  @detour(link, @avoided(link)) is not none or @awaits_phone(link)
}

// An idle link stays while a piece is in flight, since its outcome may bring more work.
pub fn Schedule.is_over(self) -> Bool {
  // While there's a phone, the run doesn't end with a view neglected.
  claim if result and @is_phone_open {
    every inspection in @inspections {
      every need in inspection.needs { not is_neglected(need, inspection.pictures) }
    }
  }

  @in_flight.is_empty() and Link.all.all(link => @pick(link) is none)
}

pub fn Schedule.has_only_optional_left(self) -> Bool {
  claim if result {
    every inspection in @inspections { not has_required_piece(inspection) }
  }

  @in_flight.is_empty() and @required_piece(:phone) is none and @optional_piece() is not none
}

pub fn Schedule.drop_optional(edit self) { @sends_optional = false }

pub fn Schedule.close(edit self, link: Link) {
  match link {
    :phone => @is_phone_open = false
    :satellite => @satellite_budget = 0
  }
}

// Returns the piece for this link to send now, and keeps it from the other until `finish`.
pub fn Schedule.begin(edit self, link: Link) -> Job? {
  // While any required piece could be sent, the phone sends one. Only then is it free for others.
  claim if link is :phone and old @is_phone_open {
    if any inspection in old @inspections { has_required_piece(inspection) } {
      result is some(job) and (job.is_out_of_turn or (old self).is_unsent(job, :required))
    } else {
      if result is some(job) {
        not job.is_out_of_turn and (old self).is_unsent(job, :optional)
      }
    }
  } else {
    if result is some(job) {
      link is :satellite and (job.is_out_of_turn or (old self).is_unsent(job, :required))
    }
  }

  // In turn, the phone keeps to urgent claims that can be completed while any has a piece waiting,
  // unless it has had six refusals in a row for that one.
  claim if link is :phone and result is some(job) and not job.is_out_of_turn {
    chosen = (old @inspections)[job.inspection]
    every at, other in old @inspections {
      if other.is_urgent
          and other.is_completable()
          and has_required_piece(other)
          and (old self).refusal_count(link, at) < 6 {
        chosen.is_urgent and chosen.is_completable() and (old self).is_unsent(job, :required)
      }
    }
  }

  // After six refusals in a row for a claim, no other that the link could finish waits for it.
  claim if result is some(job)
      and not job.is_out_of_turn
      and (old self).refusal_count(link, job.inspection) >= 6 {
    every at, other in old @inspections {
      if other.is_completable()
          and has_required_piece(other)
          and (old self).may_take(link, at, (old self).reserved()) {
        (old self).refusal_count(link, at) >= 6
      }
    }
  }

  // A link only goes out of turn from a picture that it's avoiding. It then takes what would be
  // required of the nearest claim without such pictures, which is always for a lacking view.
  claim if result is some(job) and job.is_out_of_turn {
    rest = (old self).without((old self).avoided(link))
    (old self).required_piece(link) is some(due)
      and (old self).avoided(link).has(due.spot())
      and rest.is_unsent(job, :required)
      and rest.is_nearest(link, job.inspection)
      and (old self).fills_a_gap(job)
  }

  // No link turns to an optional picture while any view of any claim is neglected.
  claim if result is some(job) and not job.is_out_of_turn and (old self).is_unsent(job, :optional) {
    every inspection in old @inspections {
      every need in inspection.needs { not is_neglected(need, inspection.pictures) }
    }
  }

  // Nothing is sent of a picture that has a verdict, or that another's rejection has ruled out.
  claim if result is some(job) {
    pictures = (old @inspections)[job.inspection].pictures
    pictures[job.picture].status is :open and not is_ruled_out(pictures[job.picture], pictures)
  }

  // Otherwise, on either link, a required piece is one of the nearest claim's.
  claim if result is some(job) and not job.is_out_of_turn and (old self).is_unsent(job, :required) {
    (old self).is_nearest(link, job.inspection)
  }

  // The satellite's bytes only go on a lacking view of a claim that can be completed, and must fit.
  claim if link is :satellite and result is some(job) {
    (old self).fills_a_gap(job)
      and (old @inspections)[job.inspection].is_completable()
      and (old self).cost_of(job) <= old @satellite_budget
  }

  // Alone, it only spends on a claim that it can finish. Out of turn, that's without the pictures
  // that it's avoiding.
  claim if (old self).is_alone(link) and result is some(job) {
    rest = (old self).without((old self).avoided(link))
    if job.is_out_of_turn { rest.buys_whole(job) } else { (old self).buys_whole(job) }
  }

  // A retry that could cost another claim its bytes is only made if nothing else can be sent, even
  // if the phone drops its piece.
  claim if result is some(job) and (old self).withheld(link).has(job.spot()) {
    (old self).without((old self).withheld(link)).pick(link) is none
      and not (old self).awaits_phone(link)
  }

  // While the promised claims fit, it only turns to another if they'd all still fit after that one.
  claim if (old self).is_alone(link) and result is some(job) and not job.is_out_of_turn {
    promised = forecast.total_load(old @inspections, old @promised)
    if (old self).budget().can_afford(promised) and not (old @promised).has(job.inspection) {
      (old self).budget().can_afford(promised.plus((old @inspections)[job.inspection].load()))
    }
  }

  // Alone, it only leaves a claim waiting that it may take while the phone has a piece on its way.
  claim if (old self).is_alone(link) and result is none and (old @in_flight).is_empty() {
    every at, inspection in old @inspections {
      not (has_required_piece(inspection) and (old self).may_take(link, at, (old self).reserved()))
    }
  }

  // While it's helping, it only leaves a claim waiting that can be completed if the budget is too
  // low for one of the nearest pieces.
  claim if link is :satellite and not (old self).is_alone(link) and result is none {
    every inspection in old @inspections {
      if has_required_piece(inspection) and inspection.is_completable() {
        any job: Job {
          (old self).is_unsent(job, :required)
            and (old self).is_nearest(link, job.inspection)
            and (old self).cost_of(job) + (old self).kept_back(job) > old @satellite_budget
        }
      }
    }
  }

  job = try @choose(link)
  @inspections[job.inspection].begin(job.picture, job.piece)
  @in_flight.push(job)
  job
}

spec fn Schedule.has_no_evidence(self, link: Link, spot: Spot) -> Bool {
  picture = @inspections.get(spot.inspection)?.pictures.get(spot.picture) else return false
  @links[Int(link)].suspects.has_no_strikes() and not picture.was_blamed()
}

// `bytes` is what the try counted for on its link.
pub fn Schedule.finish(edit self, link: Link, job: Job, outcome: Outcome, bytes: Size = 0) {
  // The outcome goes to the job's own picture.
  claim every at, inspection in @inspections {
    every picture, now in inspection.pictures {
      if now.status is :accepted
          and (old @inspections)[at].pictures[picture].status is not :accepted {
        at == job.inspection and picture == job.picture and outcome is :answered(:accepted)
      }
    }
  }

  claim if outcome is :answered(:rejected(_)) {
    not @inspections[job.inspection].pictures[job.picture].is_in_play()
  }

  // The satellite can only count on a phone whose latest try was answered.
  claim @is_alone(:satellite)
    == if link is :phone and outcome is not :unreadable(_) {
      outcome is not :answered(_)
    } else {
      (old self).is_alone(:satellite)
    }

  // The promise stands while the satellite's pieces are stored or accepted.
  claim if link is :satellite and outcome is :answered(:stored | :accepted) and @is_stored(job) {
    @promised == old @promised
  }

  // So a link has at most one piece stored out of turn before it tries the nearest claim again.
  claim if outcome is :answered(_) { @passed_over(link).is_empty() }

  // An answer gives a claim its place back on both links.
  claim if outcome is :answered(_) {
    every each: Link { @refusal_count(each, job.inspection) == 0 }
  }

  // An outage sets nothing aside: until an answer has given a strike, no failure blames a picture
  // for the first time, or gives a strike itself.
  claim if outcome is :failed and (old self).has_no_evidence(link, job.spot()) {
    @links[Int(link)].suspects.has_no_strikes() and keeps_open(old @inspections, @inspections)
  }

  // A refusal that may be the link's own sets no picture aside.
  claim if (old self).judge(link, job, outcome) is not :believed {
    keeps_open(old @inspections, @inspections)
  }

  @settle(link, job, outcome, @judge(link, job, outcome), bytes)
}

fn Schedule.settle(
  edit self,
  link: Link,
  job: Job,
  outcome: Outcome,
  judgment: Judgment,
  bytes: Size = 0,
) {
  was_optional = @is_optional(job)
  @links[Int(link)].note_try(outcome)
  @in_flight.retain(other => other != job)
  if judgment is :believed {
    @inspections[job.inspection].finish(job.picture, job.piece, outcome)
  } else {
    @inspections[job.inspection].put_back(job.picture, job.piece)
  }

  if not @is_as_planned(link, job, outcome, judgment) { @promised = [] }
  if link is :satellite { @charge(job, outcome, bytes) }
  match outcome {
    :answered(answer) => @heed_answer(link, job.spot(), answer)
    :refused(_) => {
      if judgment is :doubted { @heed_doubt(link, job.spot()) }
      if not was_optional { @heed_refusal(link, job.spot()) }
    }
    :failed => @heed_failure(link, job.spot())
    :aborted | :unreadable(_) => {}
  }

  @reopen_if_stuck(link)
}

// An answered piece isn't stored if its picture has to start again, for want of a verdict.
fn Schedule.is_stored(self, job: Job) -> Bool {
  @inspections[job.inspection].pictures[job.picture].pieces[job.piece] is :stored
}

// Whether the plan's assumptions still hold after a try. A dead phone is as good as none.
fn Schedule.is_as_planned(
  self,
  link: Link,
  job: Job,
  outcome: Outcome,
  judgment: Judgment,
) -> Bool {
  match link {
    :satellite => outcome is :answered(:stored | :accepted) and @is_stored(job)
    :phone => outcome is :failed | :aborted or judgment is not :believed
  }
}

// Takes a try by satellite from its budget. A long reply may count for more than that had left.
fn Schedule.charge(edit self, job: Job, outcome: Outcome, bytes: Size) {
  @satellite_budget = max(@satellite_budget - bytes, 0)
  match outcome {
    :answered(_) => @debts.add_answer(job.spot())
    :refused(_) | :failed => @debts.add_failure(job.spot(), bytes)
    :aborted | :unreadable(_) => {}
  }

  // What's kept for a claim may only be enough for the rest of this picture, and not for the
  // failing one that it stands in for.
  if outcome is :answered(:stored) and not @is_required(job) and @debts.is_owed(job.inspection) {
    @inspections[job.inspection].replan_unless_dearer()
  }
}

fn Schedule.heed_answer(edit self, link: Link, spot: Spot, answer: Answer) {
  if answer is not :stored { @chances.renew() }
  for edit each in @links {
    each.suspects.clear(spot)
    each.refusals.clear(spot.inspection)
  }

  @strike(link)
}

fn Schedule.heed_refusal(edit self, link: Link, spot: Spot) {
  @links[Int(link)].refusals.add(spot)

  // Only an answer would end a detour, so one to a deferred claim could keep the others waiting.
  if @passed_over(link).is_empty() { return }
  if @detour(link, @avoided(link)) is some(next) and @is_deferred(link, next.inspection) {
    for other in @passed_over(link).filter(each => not @is_deferred(link, each.inspection)) {
      @links[Int(link)].suspects.recall(other)
    }
  }
}

fn Schedule.heed_failure(edit self, link: Link, spot: Spot) {
  claim if (old self).has_no_evidence(link, spot) {
    @links[Int(link)].suspects.has_no_strikes() and keeps_open(old @inspections, @inspections)
  }

  @links[Int(link)].suspects.add_failure(spot)
  if not @links[Int(link)].suspects.has(spot) { return }
  if @inspections[spot.inspection].pictures[spot.picture].was_blamed() { return @blame(spot) }
  if @has_detour(link) { return }

  // With nothing else to try, the answers that the link has already had are all there is to go by.
  if @links[Int(link)].suspects.have_all_been_struck() { return @strike(link) }
  @heed_outage(link)
}

// The picture stays open for the other link. This one passes it over as if it were failing, since
// an answer for another would show that its refusals can be believed.
fn Schedule.heed_doubt(edit self, link: Link, spot: Spot) {
  claim keeps_open(old @inspections, @inspections)

  @links[Int(link)].suspects.add_failure(spot)
  if @links[Int(link)].suspects.has(spot) and not @has_detour(link) { @heed_outage(link) }
}

// All that the link could try has failed, so it starts again from the nearest claim. But what's
// left may never get through, so the pictures that were set aside don't wait for it.
fn Schedule.heed_outage(edit self, link: Link) {
  @links[Int(link)].suspects = Suspects()
  @chances.give(edit @inspections, positions(@inspections.size))
}

fn Schedule.strike(edit self, link: Link) {
  claim @passed_over(link).is_empty()

  for spot in @links[Int(link)].suspects.strike() { @blame(spot) }
}

fn Schedule.blame(edit self, spot: Spot) {
  @inspections[spot.inspection].blame(spot.picture)
  for edit each in @links { each.suspects.forget(spot) }
}

// Pictures that were set aside get another chance once no other claim can be made ready. They don't
// wait for one that this link has deferred.
fn Schedule.reopen_if_stuck(edit self, link: Link) {
  if not @inspections.any(each => each.can_reopen()) { return }
  alone: Budget? = if @is_alone(:satellite) { @budget() } else { none }
  all = positions(@inspections.size)
  ahead = all.filter(at => not @is_deferred(link, at))
  if are_stuck(@inspections, all, alone) {
    @chances.give(edit @inspections, all)
  } else if are_stuck(@inspections, ahead, alone) {
    @chances.give(edit @inspections, ahead)
  }
}
