// The only way to the satellite link, and the count of what it has carried.
import error
import io
import json { Json }
import ./cost
import ./office { Attempt, Fault, Office, Piece }

// `spent` includes earlier runs. It's above `allowance` only if that has since been lowered. It
// can't be copied, as each copy could spend the rest.
pub unique type Satellite {
  office: Office,
  state: Path,
  pub readonly allowance: Size,
  pub readonly spent: Size,
}
  claim every method {
    @state == old @state and @allowance == old @allowance and @spent >= old @spent
  }
  // The second rule: nothing that a gateway replies takes the count past the allowance.
  claim every method { @spent <= max(old @spent, @allowance) }

data Meter { spent: Size }
Meter is Json { is_saved = true }

fn meter_in(state: Path) -> Path { "{state}/satellite.json" }

// Whether the meter's file was read and holds this total, or was found missing and the total is 0.
spec fn was_read_as(state: Path, total: Size) -> Bool {
  (last io.read(path, _) returned saved
      and path == meter_in(state)
      and json.decode<Meter>(saved) returns meter
      and meter.spent == total)
    or (total == 0
      and any io.read(path, _) failed e { path == meter_in(state) and e.reason is :missing })
}

// A damaged meter stops the run, since taking it for zero would spend the allowance again.
pub fn read_meter(state: Path) -> Size {
  claim if succeeds { was_read_as(state, result) }

  saved = io.read(meter_in(state)) catch io.Error { reason: :missing, .. } { return 0 }
  meter = json.decode<Meter>(saved) catch e {
    fail error.other("upload-state/satellite.json is damaged: {e}")
  }

  meter.spent
}

fn save_meter(state: Path, spent: Size) {
  claim if succeeds { io.save returned _ }

  // It's saved where a later run looks, to last through a power cut, and reads back as this total.
  claim before io.save(path, saved, durable) {
    path == meter_in(state) and durable and json.decode<Meter>(saved).spent == spent
  }

  io.save(meter_in(state), json.encode(Meter { spent }))
}

pub fn Satellite.new(take office: Office, take state: Path, allowance: Size) -> Satellite {
  claim if succeeds {
    result.state == old state
      and result.allowance == allowance
      and last read_meter(old state) returned result.spent
  }

  spent = read_meter(state)
  Satellite { office, state, allowance, spent }
}

pub fn Satellite.budget(self) -> Size { cost.budget(@allowance, @spent) }

// Pays the most that the try could take, makes it, and then takes back what it didn't use. So the
// meter is never too low, even if the battery dies in between.
//
// Nothing can keep a gateway from sending more than was paid for, so there has to be room for that
// too. It's counted afterward.
pub fn Satellite.send(edit self, piece: Piece) -> Attempt {
  require piece.most_bytes() + cost.overrun_room <= @allowance - @spent
  claim before Office.send(_, sent) {
    last save_meter(old @state, total) returned _
      and total == old @spent + sent.most_bytes()
      and total + cost.overrun_room <= old @allowance
  }

  claim before save_meter(state, total) { state == old @state and total >= old @spent }
  claim Office.send.calls.size <= 1
  claim Office.send called or @spent == old @spent
  claim @spent == old @spent + result.bytes
  claim every Office.send(_, _) returned tried { @spent == old @spent + tried.bytes }
  claim every Office.send(_, _) returned tried {
    every save_meter(_, total) returned _ {
      total >= old @spent + min(tried.bytes, piece.most_bytes())
    }
  }

  claim after Office.send(_, _) returned tried {
    save_meter called
      and every save_meter(_, total) returned _ { total == old @spent + tried.bytes }
  }

  claim @spent <= @allowance and every save_meter(_, total) returned _ { total <= @allowance }

  // However many bytes a try took, the meter gives the link up for nothing but its own failure.
  claim every Office.send(_, _) returned tried { result == tried }

  save_meter(@state, @spent + piece.most_bytes()) catch e {
    message = "its bytes can't be counted: {e}"
    return Attempt { outcome: :aborted, fault: Fault { message, is_lasting: true } }
  }

  attempt = @office.send(piece)
  @spent += attempt.bytes

  // If this fails, the meter stays at what was paid, which is too high unless the reply overran.
  as_cleanup(() => save_meter(@state, @spent)) catch _ {}
  attempt
}
