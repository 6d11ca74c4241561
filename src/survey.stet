// How a folder stands now: its claims, and its satellite's meter. A damaged meter makes the whole
// folder bad, even for a command that doesn't print it, so that they all refuse the same folders.
import ./folder
import ./inspection { Inspection }
import ./satellite

// `spent` is the satellite bytes that all runs have used.
pub data Survey { inspections: List<Inspection>, spent: Size }

pub fn Survey.of_all(path: Path) -> Survey {
  with_meter(path, folder.load(path, folder.read_claims(path)))
}

// It has only this claim, as that would stand if it were started again.
pub fn Survey.of_restart(path: Path, claim_id: Str) -> Survey {
  with_meter(path, [folder.load_afresh(path, claim_id)])
}

fn with_meter(path: Path, take inspections: List<Inspection>) -> Survey {
  Survey { inspections, spent: satellite.read_meter(folder.state_of(path)) }
}
