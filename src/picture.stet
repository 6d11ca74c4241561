// One file that could be sent to the office, and how far it has got.
import json { Json }
import system

// A file goes in pieces, so that a dropped connection loses little and both links can share it.
pub const piece_size = 65_536

// How often in a row the office may refuse a picture's pieces before others are tried instead.
const refusals_per_chance = 3

// After this many refusals in a row, sendings with no verdict, or times that it's been blamed for
// failing, it's left for a later run.
const max_refusals = 3 * refusals_per_chance
const max_sendings = 3
const max_blames = 3

// What the adjuster says about a file. Pictures with the same `photo` are sizes of one photograph.
pub data Label { file: Text, photo: Size, quality: Int, shows: List<Text> }

// Tells whether a file is still the one that was planned for, without reading it.
pub data Stamp { size: Size, modified: system.FileTime }

// A larger size may mend `too_small`. `unusable` is about the photograph, in any size.
pub type Reason = too_small | unusable

// What the office says of a piece. It gives its verdict once it has the whole picture.
pub type Answer = stored | accepted | rejected(Reason)
pub Answer is Json

// What came back from a try at sending a piece. The schedule decides what to make of it.
pub type Outcome =
  | answered(Answer)
  | refused(u16)  // with an HTTP status that may be the picture's fault
  | failed        // sent, and got a 502 or the like, a timeout or a drop: usually the link's fault
  | aborted       // none of it could be sent, or the run was stopped during it
  | unreadable(Text)

pub type Status =
  | open
  | accepted
  | rejected(Reason)
  | ruled_out  // by the rejection of another size
  | set_aside(Trouble)
  | unreadable(Text)

pub type Trouble = refused(u16) | no_verdict | kept_failing
pub type Progress = unsent | sending | stored

pub type Picture {
  pub readonly label: Label,
  pub readonly stamp: Stamp,
  pub readonly status: Status,
  pub readonly pieces: List<Progress> = [],
  // Whether an earlier run had this very file accepted, even if a `resend` has undone that.
  pub readonly was_accepted: Bool = false,
  refusals: Size = 0,  // since a piece was last stored
  blames: Size = 0,    // likewise
  sendings: Size = 0,  // of every piece, with no verdict
}
  claim if @status is :open { @has_tries_left() }
  claim if @was_accepted { @status is not :ruled_out }
  claim every method { @follows(old self) }

fn Picture.has_tries_left(self) -> Bool {
  @refusals < max_refusals and @sendings < max_sendings and @blames < max_blames
}

// Whether it may yet be sent in this run.
pub spec fn Picture.is_in_play(self) -> Bool { @status is :open | :set_aside(_) }

// It's still the same file, a verdict is final, and a picture that's out of play stays out.
pub spec fn Picture.follows(self, before: Picture) -> Bool {
  @label == before.label
    and @stamp == before.stamp
    and @was_accepted == before.was_accepted
    and @pieces.size == before.pieces.size
    and (before.is_in_play() or not @is_in_play())
    and if before.status is :accepted | :rejected(_) { @status == before.status }
}

pub fn Picture.new(take label: Label, stamp: Stamp) -> Picture {
  claim result.status is not :accepted

  if stamp.size == 0 { return Picture.unreadable(label, "it's empty") }
  pieces = List.filled(stamp.size.ceil_div(piece_size), Progress.unsent)
  Picture { label, stamp, status: :open, pieces }
}

pub fn Picture.unreadable(take label: Label, take reason: Text) -> Picture {
  claim result.status is not :accepted

  Picture {
    label,
    stamp: Stamp { size: 0, modified: system.FileTime.from_seconds(0) },
    status: :unreadable(reason),
  }
}

pub fn Picture.once_accepted(take self) -> Picture {
  require @status is not :ruled_out

  Picture { ..self, was_accepted: true }
}

pub fn Picture.size_of_piece(self, piece: Size) -> Size {
  min(piece_size, @stamp.size - piece * piece_size)
}

// The bytes that the office hasn't confirmed, including those that are on their way.
pub spec fn Picture.unconfirmed(self) -> Int {
  range_list(0, @pieces.size).sum(piece => {
    start = piece * piece_size
    if @pieces[piece] is :stored { 0 } else { min(start + piece_size, @stamp.size) - start }
  })
}

pub fn Picture.bytes_left(self) -> Size {
  claim result == @unconfirmed()

  var total: Size = 0
  for piece, progress in @pieces {
    if progress is not :stored { total += @size_of_piece(piece) }
  }

  total
}

// A view that a claim requires, and the lowest quality that will do.
pub data Need { view: Text, quality: Int }

pub fn Picture.covers(self, need: Need) -> Bool {
  @label.quality >= need.quality and @label.shows.has(need.view)
}

pub fn Picture.begin(edit self, piece: Size) { @pieces[piece] = :sending }

// Makes a piece wait again, with nothing held against the picture.
pub fn Picture.put_back(edit self, piece: Size) {
  claim @status == old @status

  if @status is not :accepted | :rejected(_) { @pieces[piece] = :unsent }
}

pub fn Picture.finish(edit self, piece: Size, outcome: Outcome) {
  // Only the office's word makes a picture accepted, and its first verdict is final.
  claim if old @status is :accepted | :rejected(_) {
    @status == old @status
  } else {
    (@status is :accepted) == (outcome is :answered(:accepted))
  }

  claim if outcome is :answered(:rejected(reason)) and old @status is not :accepted | :rejected(_) {
    @status == :rejected(reason)
  }

  claim if outcome is :failed | :aborted { @status == old @status }
  claim @label == old @label

  if @status is :accepted | :rejected(_) { return }
  @pieces[piece] = if outcome is :answered(_) { :stored } else { :unsent }
  match outcome {
    :answered(:accepted) => @status = :accepted
    :answered(:rejected(reason)) => @status = :rejected(reason)
    :answered(:stored) => {
      (@refusals, @blames) = (0, 0)
      if @pieces.all(progress => progress is :stored) { @restart() }
    }
    :failed | :aborted => {}
    :refused(code) => {
      if (@refusals + 1) % refusals_per_chance == 0 { @set_aside(:refused(code)) }
      @refusals += 1
    }
    :unreadable(reason) => @status = :unreadable(reason)
  }
}

// Applies an answer from an earlier run, whose troubles don't count against this one.
pub fn Picture.replay(edit self, piece: Size, answer: Answer) {
  @finish(piece, :answered(answer))
  @sendings = 0
}

// Every piece was stored and no verdict came, so the office must have lost some of them.
fn Picture.restart(edit self) {
  @pieces = List.filled(@pieces.size, Progress.unsent)
  if @sendings > 0 { @set_aside(:no_verdict) }
  @sendings += 1
}

fn Picture.set_aside(edit self, trouble: Trouble) {
  if @status is :open { @status = :set_aside(trouble) }
}

// Sets it aside for failing while other pictures get through.
pub fn Picture.blame(edit self) {
  if @status is not :open { return }
  @set_aside(:kept_failing)
  @blames += 1
}

pub fn Picture.was_blamed(self) -> Bool { @blames > 0 }

pub fn Picture.was_refused(self) -> Bool { @refusals > 0 }

pub fn Picture.can_reopen(self) -> Bool { @status is :set_aside(_) and @has_tries_left() }

// Gives a picture that was set aside another chance, if it has any left.
pub fn Picture.reopen(edit self) {
  if @can_reopen() { @status = :open }
}

// Takes note that the office has rejected the picture with this label.
pub fn Picture.heed(edit self, rejected: Label, reason: Reason) {
  if @was_accepted { return }
  is_no_better = reason is :unusable or @label.quality <= rejected.quality
  if @status is :open | :set_aside(_) and @label.photo == rejected.photo and is_no_better {
    @status = :ruled_out
  }
}
