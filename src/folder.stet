// Reads the adjuster's folder: claims.json, and the pictures that it names.
import codec
import error
import io
import sha256
import system
import ./inspection { Inspection }
import ./journal { History }
import ./manifest { Entry, Manifest }
import ./picture { Label, Need, Picture, Stamp }

// Where the program keeps what it has to remember between runs.
pub fn state_of(folder: Path) -> Path { "{folder}/upload-state" }

// A picture is only accepted if the journal has the office's word for it, and is only in play if
// the journal has no verdict on it. One that the office has ever accepted can't be ruled out.
spec fn agrees_with(history: History, claim_id: Str, picture: Picture) -> Bool {
  (if picture.status is :accepted { history.has_accepted(claim_id, picture) })
    and (if picture.is_in_play() { not history.has_verdict(claim_id, picture) })
    and if picture.status is not :unreadable(_) {
      picture.was_accepted == history.ever_accepted(claim_id, picture)
    }
}

spec fn is_as_listed(inspection: Inspection, entry: Entry) -> Bool {
  inspection.id == entry.id
    and inspection.is_urgent == entry.urgent
    and (every view, quality in entry.needs {
      any need in inspection.needs { need.view == view and need.quality == quality }
    })
    and (every need in inspection.needs { entry.needs.get(need.view) == need.quality })
    and every picture in inspection.pictures { is_listed(picture.label, entry) }
}

spec fn is_listed(label: Label, entry: Entry) -> Bool {
  photo = entry.photos.get(label.photo) else return false
  label.shows == photo.shows
    and any size in photo.sizes { size.file == label.file and size.quality == label.quality }
}

pub fn read_claims(folder: Path) -> List<u8> { io.read("{folder}/claims.json") }

// `text` is what claims.json holds. This only looks at each picture's size and date, since reading
// them all would drain the battery.
pub fn load(folder: Path, text: [u8]) -> List<Inspection> {
  claim if succeeds {
    any journal.read(state) returned history {
      state == state_of(folder) and every inspection in result {
        every picture in inspection.pictures { agrees_with(history, inspection.id, picture) }
      }
    }
  }

  // No claim or view of the manifest's is left out, and no picture is better than it says.
  claim if succeeds {
    any manifest.parse(parsed) returned listed {
      parsed == text
        and result.size == listed.claims.size
        and every at, entry in listed.claims { is_as_listed(result[at], entry) }
    }
  }

  history = journal.read(state_of(folder))
  parse_manifest(text).claims.map(entry => load_claim(folder, history, entry))
}

// Returns one claim as it would stand if it were started again.
pub fn load_afresh(folder: Path, claim_id: Str) -> Inspection {
  claim if succeeds {
    result.id == claim_id
      and (every picture in result.pictures { picture.status is not :accepted })
      and any manifest.parse(_) returned listed {
        any entry in listed.claims { is_as_listed(result, entry) }
      }
  }

  var history = journal.read(state_of(folder))
  listed = parse_manifest(read_claims(folder))
  entry = listed.claims.first_where(entry => entry.id == claim_id)
    else fail error.other("no claim has the id {system.unquoted_line(claim_id)}")
  history.start_again(claim_id)
  load_claim(folder, history, entry)
}

fn parse_manifest(text: [u8]) -> Manifest {
  manifest.parse(text) catch e {
    fail error.other("claims.json: {system.unquoted_line("{e}")}")
  }
}

fn load_claim(folder: Path, history: History, entry: Entry) -> Inspection {
  claim is_as_listed(result, entry)
  claim every picture in result.pictures { agrees_with(history, result.id, picture) }

  var pictures = List<Picture>()
  for index, photo in entry.photos {
    invariant every picture in pictures { is_listed(picture.label, entry) }
    invariant every picture in pictures { agrees_with(history, entry.id, picture) }

    for size in photo.sizes {
      label = Label {
        file: size.file,
        photo: index,
        quality: size.quality,
        shows: photo.shows.map(view => view),
      }

      pictures.push(history.restore(entry.id, look_at(folder, label)))
    }
  }

  needs = entry.needs.map((view, quality) => Need { view, quality })
  Inspection(entry.id, needs, pictures, is_urgent: entry.urgent)
}

// One bad file mustn't keep the other claims from being sent, so it's only marked.
fn look_at(folder: Path, take label: Label) -> Picture {
  claim result.label == old label and result.status is not :accepted and not result.was_accepted

  path = folder.resolve_inside(label.file) catch _ {
    return Picture.unreadable(label, "it's outside the folder")
  }

  found = io.stat(path) catch e { return Picture.unreadable(label, "{e.reason}") }
  stat = found else return Picture.unreadable(label, "it's missing")
  if stat.kind is not :file { return Picture.unreadable(label, "it isn't a file") }
  Picture(label, stamp_of(stat))
}

fn stamp_of(stat: system.Stat) -> Stamp { Stamp { size: stat.size, modified: stat.modified } }

// Reads pieces of pictures, and hashes each file only when it's first sent.
pub type Reader { folder: Path, digests: Map<Text, Text> = Map() }

pub fn Reader.new(take folder: Path) -> Reader { Reader { folder } }

// Returns the whole file's SHA-256 and some of its bytes. Fails if it's no longer the file that was
// planned for, since the office mustn't be sent pieces of two different pictures.
pub fn Reader.read(
  edit self,
  name: Str,
  stamp: Stamp,
  offset: Size,
  size: Size,
) -> (Text, List<u8>) {
  // Anything may happen to the folder during a run, and the adjuster still has to get a report.
  claim never panics except [stamp_of]  // which only would for a negative size

  path = @folder.resolve_inside(name) catch _ { fail io.error(@folder, :changed) }
  file = io.open(path)
  digest = @digests.get(name) else digest_of(file)
  bytes = file.read_exact(offset, size) else fail file.error(:changed)
  if stamp_of(file.stat()) != stamp { fail file.error(:changed) }
  @digests[name] = digest
  (digest, bytes)
}

fn digest_of(file: io.File) -> Text {
  var hash = sha256.Sha256.new()
  file.read_with(chunk => hash.add(chunk))
  codec.hex(hash.digest())
}
