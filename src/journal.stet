// The office's answers, a line for each, so that a later run goes on where this one stopped.
import io
import json { Json }
import ./picture { Answer, Label, Picture, Stamp }

// An answer holds only for the file as it then was, and for the views that the office was told of.
pub data Subject { claim_id: Text, file: Text, shows: List<Text> }
pub data Line { subject: Subject, stamp: Stamp, piece: Size, answer: Answer }
Line is Json { is_saved = true }

pub type History { lines: Map<Subject, List<Line>> }

pub fn subject(claim_id: Str, label: Label) -> Subject {
  Subject { claim_id, file: label.file, shows: label.shows.sorted() }
}

pub fn add(state: Path, line: Line) {
  io.append_lines("{state}/answers.jsonl", "{json.encode(line)}\n")
}

pub fn read(state: Path) -> History {
  History(io.read("{state}/answers.jsonl") catch io.Error { reason: :missing, .. } { [] })
}

// A dying battery can tear a line. It's skipped, which only means that its piece is sent again.
fn History.new(saved: [u8]) -> History {
  var lines = Map<Subject, List<Line>>()
  for text in saved.split('\n') {
    line = json.try_decode<Line>(text.utf8() else continue) else continue
    lines.get_or_insert(copy line.subject, []).push(line)
  }

  History { lines }
}

// Returns the picture as earlier runs left it.
pub fn History.restore(self, claim_id: Str, take found: Picture) -> Picture {
  lines = @lines.get(subject(claim_id, found.label)) else return found

  // The office's verdict stands even if the file has since been taken off the laptop.
  var picture = take found
  if picture.status is :unreadable(_) {
    verdict = lines.last_where(line => line.answer is not :stored) else return picture
    picture = Picture(picture.label, verdict.stamp)
  }

  for line in lines {
    if line.stamp == picture.stamp and line.piece < picture.pieces.size {
      picture.replay(line.piece, line.answer)
    }
  }

  picture
}
