// One file that could be sent to the office, and how far it has got.
import system

// What the adjuster says about a file. Pictures with the same `photo` are sizes of one photograph.
pub data Label { file: Text, photo: Size, quality: Int, shows: List<Text> }

// Tells whether a file is still the one that was planned for, without reading it.
pub data Stamp { size: Size, modified: system.FileTime }

pub type Status = open | accepted | unreadable(Text)

pub type Picture {
  pub readonly label: Label,
  pub readonly stamp: Stamp,
  pub readonly status: Status,
}

pub fn Picture.new(take label: Label, stamp: Stamp) -> Picture {
  Picture { label, stamp, status: if stamp.size == 0 { :unreadable("it's empty") } else { :open } }
}

pub fn Picture.unreadable(take label: Label, take reason: Text) -> Picture {
  Picture {
    label,
    stamp: Stamp { size: 0, modified: system.FileTime.from_seconds(0) },
    status: :unreadable(reason),
  }
}

pub fn Picture.bytes_left(self) -> Size { @stamp.size }

// A view that a claim requires, and the lowest quality that will do.
pub data Need { view: Text, quality: Int }

pub fn Picture.covers(self, need: Need) -> Bool {
  @label.quality >= need.quality and @label.shows.has(need.view)
}
