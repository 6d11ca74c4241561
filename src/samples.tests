// Builds pictures and claims for the other tests.
import system
import ./picture { Label, Need, Picture, Stamp }

// Each letter of `views` is a view that it shows.
pub fn sample(photo: Size, views: Str, quality: Int, size: Size) -> Picture {
  shows = views.char_list().map(view => "{view}")
  label = Label { file: "{photo}-{quality}.jpg", photo, quality, shows }
  Picture(label, Stamp { size, modified: system.FileTime.from_seconds(0) })
}

// Each letter of `views` is needed at quality 2.
pub fn needs_of(views: Str) -> List<Need> {
  views.char_list().map(view => Need { view: "{view}", quality: 2 })
}
