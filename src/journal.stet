// The office's answers, a line for each, so that a later run goes on where this one stopped.
import io
import json { Json }
import ./picture { Answer, Label, Picture, Stamp }

// An answer holds only for the file as it then was, and for the views that the office was told of.
pub data Subject { claim_id: Text, file: Text, shows: List<Text> }

// `quality` is what claims.json gave the file at the time. Earlier releases didn't save it.
pub data Line { subject: Subject, stamp: Stamp, quality: Int? = none, piece: Size, answer: Answer }
Line is Json { is_saved = true }

pub type History { lines: Map<Subject, List<Line>> }
  claim every key, group in @lines {
    every line in group { line.subject == key }
  }

pub spec fn History.has(self, line: Line) -> Bool {
  @lines.get(line.subject) is some(group) and group.has(line)
}

// Whether a line is about this claim, and about the picture's file, views and stamp.
pub spec fn Line.is_about(self, claim_id: Str, picture: Picture) -> Bool {
  @subject.claim_id == claim_id
    and @subject.file == picture.label.file
    and is_permutation(@subject.shows, picture.label.shows)
    and @stamp == picture.stamp
}

pub spec fn History.has_accepted(self, claim_id: Str, picture: Picture) -> Bool {
  any line: Line {
    @has(line) and line.is_about(claim_id, picture) and line.answer is :accepted
  }
}

pub spec fn History.has_verdict(self, claim_id: Str, picture: Picture) -> Bool {
  any line: Line {
    @has(line)
      and line.subject.claim_id == claim_id
      and line.subject.file == picture.label.file
      and line.subject.shows == picture.label.shows.sorted()
      and line.stamp == picture.stamp
      and line.piece < picture.pieces.size
      and line.answer is not :stored
  }
}

// Whether one of the lines of a file reads as this one.
spec fn is_saved_in(line: Line, saved: [u8]) -> Bool {
  any text in saved.parts('\n') { parse_line(text) == line }
}

pub fn subject(claim_id: Str, label: Label) -> Subject {
  Subject { claim_id, file: label.file, shows: label.shows.sorted() }
}

fn file_in(state: Path) -> Path { "{state}/answers.jsonl" }

pub fn add(state: Path, line: Line) {
  claim before io.append_lines(path, text, _, _) {
    path == file_in(state) and text == json.encode(line).bytes + ['\n']
  }

  claim if succeeds { io.append_lines returned _ }

  io.append_lines(file_in(state), "{json.encode(line)}\n")
}

pub fn read(state: Path) -> History {
  claim if succeeds {
    (any io.read(path, _) returned saved {
      path == file_in(state) and every line: Line { result.has(line) == is_saved_in(line, saved) }
    })
      or (io.read failed io.Error { reason: :missing, .. }
        and every line: Line { not result.has(line) })
  }

  saved = io.read(file_in(state)) catch io.Error { reason: :missing, .. } {
    return History { lines: Map() }
  }

  History(saved)
}

fn parse_line(text: [u8]) -> Line? { json.try_decode<Line>(try text.utf8()) }

// A dying battery can tear a line. It's skipped, which only means that its piece is sent again.
fn History.new(saved: [u8]) -> History {
  claim every line: Line { result.has(line) == is_saved_in(line, saved) }

  var lines = Map<Subject, List<Line>>()
  for text in saved.split('\n') {
    line = parse_line(text) else continue
    lines.get_or_insert(copy line.subject, []).push(line)
  }

  History { lines }
}

// Returns the picture as earlier runs left it.
pub fn History.restore(self, claim_id: Str, take found: Picture) -> Picture {
  claim result.label == old found.label
  claim result.stamp == old found.stamp or old found.status is :unreadable(_)
  claim if result.status is :accepted and old found.status is not :accepted {
    @has_accepted(claim_id, result)
  }

  // A file that can't be read only gets the verdict on one that was listed with the same quality.
  claim if old found.status is :unreadable(_) and result.status is :accepted | :rejected(_) {
    any line: Line {
      @has(line) and line.is_about(claim_id, result) and line.quality == result.label.quality
    }
  }

  // A picture that the office judged in an earlier run isn't sent again.
  claim if result.is_in_play() { not @has_verdict(claim_id, result) }

  lines = @lines.get(subject(claim_id, found.label)) else return found

  // The office's verdict stands even if the file has since been taken off the laptop. There's then
  // no stamp to go by, and another quality may mean that another file has had its name.
  var picture = take found
  if picture.status is :unreadable(_) {
    verdict = lines.last_where(
      line => line.answer is not :stored and line.quality == picture.label.quality
    ) else return picture
    picture = Picture(picture.label, verdict.stamp)
  }

  for at, line in lines {
    invariant every earlier in lines[..at] {
      if earlier.stamp == picture.stamp
          and earlier.piece < picture.pieces.size
          and earlier.answer is not :stored {
        picture.status is :accepted | :rejected(_)
      }
    }

    if line.stamp == picture.stamp and line.piece < picture.pieces.size {
      picture.replay(line.piece, line.answer)
    }
  }

  picture
}
