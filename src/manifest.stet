// claims.json, in which the adjuster says what each claim needs and what each photograph shows.
import json { Json }

// Names are printed in the report, so they can't hold anything that a terminal would act on.
pub type Name = Text where is_name(it), "can't be blank or have a control character"

// Any scale on which more is better, such as the pixels along the long edge.
pub type Quality = Int where it >= 0

pub data Manifest is Json { claims: List<Entry> }

// `needs` has the lowest quality that will do for each view, such as "roof/overview".
pub data Entry { id: Name, urgent: Bool = false, needs: Map<Name, Quality>, photos: List<Photo> }

// One photograph, which may have been saved in several sizes.
pub data Photo { shows: List<Name>, sizes: List<Rendition> }
pub data Rendition { file: Name, quality: Quality }

pub type Mistake = repeated_claim(Text) | no_needs(Text) | repeated_file(id: Text, file: Text)

pub Mistake is Shown {
  fn text(self) -> Text {
    match self {
      :repeated_claim(id) => "claim {id} is listed twice"
      :no_needs(id) => "claim {id} needs no views, so it would be ready with no pictures"
      :repeated_file(id, file) => "claim {id} lists {file} twice"
    }
  }
}

fn is_name(text: Str) -> Bool {
  not text.is_blank() and text.char_list().all(c => c >= ' ' and not c.is_unsafe_to_print())
}

pub fn parse(bytes: [u8]) -> Manifest {
  manifest = json.decode_strict<Manifest>(bytes)
  var ids = Set<Text>()
  for entry in manifest.claims {
    if not ids.add(entry.id) { fail Mistake.repeated_claim(entry.id) }
    if entry.needs.is_empty() { fail Mistake.no_needs(entry.id) }

    var files = Set<Text>()
    for size in entry.photos.flat_map(photo => photo.sizes) {
      if not files.add(size.file) { fail Mistake.repeated_file(entry.id, size.file) }
    }
  }

  manifest
}
