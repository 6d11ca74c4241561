// Builds pictures and claims for the other tests.
import system
import ./inspection { Inspection }
import ./picture { Label, Need, Picture, Stamp }

// Each letter of `views` is a view that it shows.
pub fn sample(photo: Size, views: Str, quality: Int, size: Size) -> Picture {
  shows = views.char_list().map(view => "{view}")
  label = Label { file: "{photo}-{quality}.jpg", photo, quality, shows }
  Picture(label, Stamp { size, modified: system.FileTime.from_seconds(0) })
}

// Each letter of `views` is needed at quality 2.
pub fn needs_of(views: Str) -> List<Need> {
  views.char_list().map(view => Need { view: "{view}", quality: 2 })
}

// A claim with one picture of this size. It can't be completed if it needs more than view a.
pub fn claim_of(size: Size, is_urgent: Bool = false, views: Str = "a") -> Inspection {
  Inspection("A", needs_of(views), [sample(0, "a", 2, size)], is_urgent)
}
