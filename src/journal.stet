// The office's answers, a line for each, so that a later run goes on where this one stopped.
// A line of another kind says that a claim was started again.
import error
import io
import json { Json }
import system
import ./picture { Answer, Label, Picture, Stamp }

// An answer holds only for the file as it then was, and for the views that the office was told of.
pub data Subject { claim_id: Text, file: Text, shows: List<Text> }

// `quality` is what claims.json gave the file at the time. Earlier releases didn't save it.
pub data Line { subject: Subject, stamp: Stamp, quality: Int? = none, piece: Size, answer: Answer }
Line is Json { is_saved = true }

// Of the answers above this line for its claim, only the rejections still count.
data Restart { started_again: Text }
Restart is Json { is_saved = true }

// `number` is how many answers came before it.
data Numbered { number: Size, line: Line }

// `restarts` has how many answers came before each claim's latest restart.
pub type History {
  lines: Map<Subject, List<Numbered>> = Map(),
  restarts: Map<Text, Size> = Map(),
  size: Size = 0,
}
  claim every key, group in @lines {
    every saved in group { saved.line.subject == key and saved.number < @size }
  }
  claim every _, number in @restarts { number <= @size }

fn History.counts(self, saved: Numbered) -> Bool {
  saved.line.answer is :rejected(_)
    or saved.number >= (@restarts.get(saved.line.subject.claim_id) else 0)
}

// Whether it has this answer, and that still counts.
pub spec fn History.has(self, line: Line) -> Bool {
  @lines.get(line.subject) is some(group)
    and any saved in group { saved.line == line and @counts(saved) }
}

// Whether a line is about this claim, and about the picture's file, views and stamp.
pub spec fn Line.is_about(self, claim_id: Str, picture: Picture) -> Bool {
  @subject.claim_id == claim_id
    and @subject.file == picture.label.file
    and is_permutation(@subject.shows, picture.label.shows)
    and @stamp == picture.stamp
}

pub spec fn History.has_accepted(self, claim_id: Str, picture: Picture) -> Bool {
  any line: Line {
    @has(line) and line.is_about(claim_id, picture) and line.answer is :accepted
  }
}

pub spec fn History.has_verdict(self, claim_id: Str, picture: Picture) -> Bool {
  any line: Line {
    @has(line)
      and line.subject.claim_id == claim_id
      and line.subject.file == picture.label.file
      and line.subject.shows == picture.label.shows.sorted()
      and line.stamp == picture.stamp
      and line.piece < picture.pieces.size
      and line.answer is not :stored
  }
}

// Whether it has an acceptance of this very file, even one that a restart has undone.
pub spec fn History.ever_accepted(self, claim_id: Str, picture: Picture) -> Bool {
  @lines.get(subject(claim_id, picture.label)) is some(group) and any saved in group {
    saved.line.stamp == picture.stamp and saved.line.answer is :accepted
  }
}

// Whether one of a file's lines reads as this one, and is a rejection or has no restart of its
// claim below it.
spec fn stands_in(line: Line, texts: [[u8]]) -> Bool {
  any at, text in texts {
    parse_line(text) == line
      and (line.answer is :rejected(_) or every later in at + 1..texts.size {
        not is_restart(texts[later], line.subject.claim_id)
      })
  }
}

spec fn is_restart(text: [u8], claim_id: Str) -> Bool {
  parse_line(text) is none
    and parse_restart(text) is some(restart)
    and restart.started_again == claim_id
}

pub fn subject(claim_id: Str, label: Label) -> Subject {
  Subject { claim_id, file: label.file, shows: label.shows.sorted() }
}

fn file_in(state: Path) -> Path { "{state}/answers.jsonl" }

pub fn add(state: Path, line: Line) {
  claim before io.append_lines(path, text, _, _) {
    path == file_in(state) and text == json.encode(line).bytes + ['\n']
  }

  claim if succeeds { io.append_lines returned _ }

  io.append_lines(file_in(state), "{json.encode(line)}\n")
}

// It only adds a line, so no other claim's answers are at risk. That's durable when this returns.
// One that can't be saved is cut off again, but a failing disk may refuse that too.
pub fn add_restart(state: Path, claim_id: Str) {
  claim before io.append_lines(path, text, _, _) {
    path == file_in(state)
      and text == json.encode(Restart { started_again: claim_id }).bytes + ['\n']
  }

  claim succeeds == (io.append_lines returned _)

  size = file_size(state)
  io.append_lines(file_in(state), "{json.encode(Restart { started_again: claim_id })}\n") catch e {
    warning = if is_cut_back(state, size) { "" } else { ", and may not have been undone" }
    fail error.other("the change can't be saved{system.unquoted_line(warning)}: {e}")
  }
}

// Without the sync, a power cut could bring the line back.
fn is_cut_back(state: Path, size: Size) -> Bool {
  io.sync(file_in(state)) catch _ { return false }
  (file_size(state) == size) catch _ { false }
}

fn file_size(state: Path) -> Size { io.stat(file_in(state))?.size else 0 }

pub fn read(state: Path) -> History {
  claim if succeeds {
    (any io.read(path, _) returned saved {
      path == file_in(state)
        and every line: Line { result.has(line) == stands_in(line, saved.parts('\n')) }
    })
      or (io.read failed io.Error { reason: :missing, .. }
        and every line: Line { not result.has(line) })
  }

  saved = io.read(file_in(state)) catch io.Error { reason: :missing, .. } { return History {} }
  History(saved)
}

fn parse_line(text: [u8]) -> Line? { json.try_decode<Line>(try text.utf8()) }

fn parse_restart(text: [u8]) -> Restart? { json.try_decode<Restart>(try text.utf8()) }

// A dying battery can tear a line. It's skipped, which only means that its piece is sent again, or
// that its restart never happened.
fn History.new(saved: [u8]) -> History {
  claim every line: Line { result.has(line) == stands_in(line, saved.parts('\n')) }

  var history = History {}
  for at, text in saved.split('\n') {
    invariant every line: Line {
      history.has(line) == stands_in(line, saved.parts('\n')[..at])
    }

    if parse_line(text) is some(line) {
      history.push(line)
    } else if parse_restart(text) is some(restart) {
      history.start_again(restart.started_again)
    }
  }

  history
}

fn History.push(edit self, take line: Line) {
  claim every other: Line { @has(other) == ((old self).has(other) or other == old line) }

  @lines.get_or_insert(copy line.subject, []).push(Numbered { number: @size, line })
  @size += 1
}

pub fn History.start_again(edit self, claim_id: Str) {
  // It undoes all of this claim's answers but its rejections, and none of another claim's.
  claim every line: Line {
    @has(line)
      == ((old self).has(line)
        and (line.subject.claim_id != claim_id or line.answer is :rejected(_)))
  }

  @restarts[claim_id] = @size
}

// Returns the picture as earlier runs left it.
pub fn History.restore(self, claim_id: Str, take found: Picture) -> Picture {
  claim result.label == old found.label
  claim result.stamp == old found.stamp or old found.status is :unreadable(_)
  claim if result.status is :accepted and old found.status is not :accepted {
    @has_accepted(claim_id, result)
  }

  // A file that can't be read only gets the verdict on one that was listed with the same quality.
  claim if old found.status is :unreadable(_) and result.status is :accepted | :rejected(_) {
    any line: Line {
      @has(line) and line.is_about(claim_id, result) and line.quality == result.label.quality
    }
  }

  // A picture that the office judged in an earlier run isn't sent again.
  claim if result.is_in_play() { not @has_verdict(claim_id, result) }

  // Exactly the files that it once accepted are spared from other sizes' rejections.
  claim if not old found.was_accepted and result.status is not :unreadable(_) {
    result.was_accepted == @ever_accepted(claim_id, result)
  }

  lines = @lines.get(subject(claim_id, found.label)) else return found
  var picture = take found
  if picture.status is :unreadable(_) {
    stamp = @stamp_when_judged(lines, picture.label.quality) else return picture
    picture = Picture(picture.label, stamp)
  }

  if has_acceptance(lines, picture.stamp) { picture = picture.once_accepted() }
  @replay(lines, edit picture)
  picture
}

// The office's verdict stands even if the file has since been taken off the laptop. There's then no
// stamp to go by, so this gives the one from its latest verdict, if that still counts. One with
// another quality, or from before a verdict that's been undone, may be about another file.
fn History.stamp_when_judged(self, lines: [Numbered], quality: Int) -> Stamp? {
  verdict = try lines.last_where(
    saved => saved.line.answer is not :stored and saved.line.quality == quality
  )
  if @counts(verdict) { verdict.line.stamp } else { none }
}

// Even one that a restart has undone will do. If a rejection came after it, that's replayed.
fn has_acceptance(lines: [Numbered], stamp: Stamp) -> Bool {
  lines.any(saved => saved.line.stamp == stamp and saved.line.answer is :accepted)
}

// Applies the answers that still count, and were for the file as it is now.
fn History.replay(self, lines: [Numbered], edit picture: Picture) {
  for at, saved in lines {
    invariant every earlier in lines[..at] {
      if @counts(earlier)
          and earlier.line.stamp == picture.stamp
          and earlier.line.piece < picture.pieces.size
          and earlier.line.answer is not :stored {
        picture.status is :accepted | :rejected(_)
      }
    }

    line = saved.line
    if @counts(saved) and line.stamp == picture.stamp and line.piece < picture.pieces.size {
      picture.replay(line.piece, line.answer)
    }
  }
}
