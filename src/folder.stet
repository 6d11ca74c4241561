// Reads the adjuster's folder: claims.json, and the pictures that it names.
import io
import system
import ./inspection { Inspection }
import ./manifest
import ./picture { Label, Need, Picture, Stamp }

// This only looks at each file's size and date, since reading them all would drain the battery.
pub fn load(folder: Path) -> List<Inspection> {
  manifest.parse(io.read("{folder}/claims.json")).claims.map(entry => {
    var pictures = List<Picture>()
    for index, photo in entry.photos {
      for size in photo.sizes {
        label = Label {
          file: size.file,
          photo: index,
          quality: size.quality,
          shows: photo.shows.map(view => view),
        }

        pictures.push(look_at(folder, label))
      }
    }

    Inspection(entry.id, entry.needs.map((view, quality) => Need { view, quality }), pictures)
  })
}

// One bad file mustn't keep the other claims from being sent, so it's only marked.
fn look_at(folder: Path, take label: Label) -> Picture {
  path = folder.resolve_inside(label.file) catch _ {
    return Picture.unreadable(label, "it's outside the folder")
  }

  found = io.stat(path) catch e { return Picture.unreadable(label, "{e.reason}") }
  stat = found else return Picture.unreadable(label, "it's missing")
  if stat.kind is not :file { return Picture.unreadable(label, "it isn't a file") }
  Picture(label, stamp_of(stat))
}

fn stamp_of(stat: system.Stat) -> Stamp { Stamp { size: stat.size, modified: stat.modified } }
