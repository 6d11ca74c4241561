// Writes the folder that the scenes send, with its claims and what earlier runs saved there.
import json
import server/scenarios { write_file }
import ../manifest { Entry, Manifest, Photo, Rendition }

// Writes a photograph's files, each given as its name, quality and size, and returns its entry.
pub fn photo(shows: [Str], sizes: [(Str, Int, Int)]) -> Photo {
  for (file, _, size) in sizes {
    write_file("storm/{file}", file.repeat(size).first_bytes(size))
  }

  listed_photo(shows, sizes.map(((file, quality, _)) => (file, quality)))
}

// The entry of a photograph whose files are gone, or are written apart.
pub fn listed_photo(shows: [Str], sizes: [(Str, Int)]) -> Photo {
  Photo {
    shows: shows.map(view => "{view}"),
    sizes: sizes.map(((file, quality)) => Rendition { file, quality }),
  }
}

// A claim that needs each of these views at quality 800.
pub fn entry(id: Str, views: [Str], take photos: List<Photo>) -> Entry {
  Entry { id, needs: Map.of(views, view => ("{view}", 800)), photos }
}

// A claim that needs one picture of this size, which is named after it.
pub fn roof_claim(id: Str, size: Int) -> Entry {
  entry(id, ["roof"], [photo(["roof"], [("{id.lower_ascii()}.jpg", 800, size)])])
}

pub fn urgent(take plain: Entry) -> Entry { Entry { ..plain, urgent: true } }

// The office has accepted its picture, which has since been removed.
pub fn ready_claim() -> Entry {
  write_answers([saved_answer("R", "r.jpg", :accepted)])
  entry("R", ["roof"], [listed_photo(["roof"], [("r.jpg", 800)])])
}

pub fn write_claims(take claims: List<Entry>) {
  write_file("storm/claims.json", json.encode(Manifest { claims }))
}

// B is the smaller claim. A has a picture of two pieces, a larger size of it, and an optional one.
pub fn write_two_claims() {
  write_claims([
    entry(
      "A",
      ["roof", "wall"],
      [
        photo(["roof", "wall"], [("wide", 800, 70_000), ("wide-large", 1600, 80_000)]),
        photo([], [("street", 800, 50)]),
      ],
    ),
    entry("B", ["door"], [photo(["door"], [("door", 800, 900)])]),
  ])
}

pub const both_ready = "Ready for review: 2\n  A\n  B\nNot ready: 0\n"

pub const only_b_ready = """
  Ready for review: 1
    B
  Not ready: 1
    A lacks
      roof at quality 800: wide has 4,464 bytes left to send
      wall at quality 800: wide has 4,464 bytes left to send

  """

// Each has one picture of 190 KB, which is named after it. H-0 is the nearest, by its place.
pub fn write_ten_claims() {
  write_claims(List.filled_by(10, n => {
    entry("H-{n}", ["roof"], [photo(["roof"], [("{n}.jpg", 800, 190_000)])])
  }))
}

// One claim, and optional pictures that are named after their place in order of size.
pub fn write_optional_pictures(count: Size) {
  extras = List.filled_by(count, n => photo([], [("{n}", 800, 50 + n)]))
  write_claims([entry("A", ["roof"], extras + [photo(["roof"], [("roof", 800, 190_000)])])])
}

// 640KB is enough for A and B, or for one of U's two pictures.
pub fn write_one_large_urgent_claim() {
  photos = [photo(["roof"], [("u1.jpg", 800, 15_000)]), photo(["wall"], [("u2.jpg", 800, 15_000)])]
  write_claims([
    roof_claim("A", 9),
    urgent(entry("U", ["roof", "wall"], photos)),
    roof_claim("B", 5),
  ])
}

pub const journal_file = "storm/upload-state/answers.jsonl"

pub table SavedAnswer | saved: Str {
  stored              | `"stored"`
  accepted            | `"accepted"`
  too_small           | `{"rejected": "too_small"}`
  unusable            | `{"rejected": "unusable"}`
}

// A line of answers.jsonl. It's spelled out as earlier releases saved it, so that a change to the
// program's own format can't go unnoticed.
pub fn saved_answer(
  claim_id: Str,
  file: Str,
  answer: SavedAnswer,
  quality: Int? = 800,
  shows: [Str] = ["roof"],
  size: Size = 100,
) -> Text {
  views = shows.map(view => "\"{view}\"").join(", ")
  subject = "\{\"claim_id\": \"{claim_id}\", \"file\": \"{file}\", \"shows\": [{views}]\}"
  stamp = "\{\"size\": {size}, \"modified\": \"1799400000000000000\"\}"
  rating = quality.map(number => "\"quality\": {number}, ") else ""
  "\{\"subject\": {subject}, \"stamp\": {stamp}, {rating}"
    + "\"piece\": 0, \"answer\": {answer.saved}\}\n"
}

pub fn write_answers(lines: [Text]) { write_file(journal_file, lines.join("")) }

pub const meter_file = "storm/upload-state/satellite.json"

pub fn write_meter(spent: Int) { write_file(meter_file, "\{\"spent\":{spent}\}") }

pub fn damage_meter() { write_file(meter_file, `{"spent":`) }

pub fn saved_meter() -> Int {
  meter = scenarios.read_file(meter_file) else `{"spent":0}`
  json.parse(meter).at("spent").int()
}
