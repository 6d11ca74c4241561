// The list of claims that are ready for review, and of what the others lack.
import ./inspection { Inspection }
import ./picture { Need, Picture }

pub fn describe(inspections: [Inspection]) -> Text {
  var ready = List<Text>(), others = List<Text>()
  for inspection in inspections {
    if inspection.is_ready() {
      ready.push("  {inspection.id}\n")
    } else {
      gaps = inspection.lacking().map(need => describe_gap(inspection, need))
      others.push("  {inspection.id} lacks\n{gaps.join("")}")
    }
  }

  "Ready for review: {ready.size}\n{ready.join("")}Not ready: {others.size}\n{others.join("")}"
}

pub fn satellite_use(spent: Size, allowance: Size?) -> Text {
  out_of = allowance.map(bytes => " of {bytes.with_commas()}") else ""
  "Satellite bytes used: {spent.with_commas()}{out_of}\n"
}

fn describe_gap(inspection: Inspection, need: Need) -> Text {
  "    {need.view} at quality {need.quality}: {explain(inspection, need)}\n"
}

fn explain(inspection: Inspection, need: Need) -> Text {
  for at, picture in inspection.pictures {
    if inspection.roles[at] is :required and picture.covers(need) {
      return "{picture.label.file} has {picture.bytes_left().with_commas()} bytes left to send"
    }
  }

  showing = inspection.pictures.filter(picture => picture.label.shows.has(need.view))
  if showing.is_empty() { return "no photograph shows it" }
  showing.map(picture => "{picture.label.file} {obstacle(picture, need)}").join("; ")
}

// Says why a picture of the right view doesn't meet a need.
fn obstacle(picture: Picture, need: Need) -> Text {
  quality = picture.label.quality
  if quality < need.quality { return "only has quality {quality}" }
  match picture.status {
    :rejected(:too_small) => "was rejected as too small"
    :rejected(:unusable) => "was rejected as unusable"
    :ruled_out => "is ruled out by the rejection of another size"
    :set_aside(:refused(code)) => "was refused with HTTP status {code}"
    :set_aside(:no_verdict) => "was sent twice and got no verdict"
    :unreadable(reason) => "can't be read ({reason})"
    :open | :accepted => panic("a view that this picture could meet has been met or planned")
  }
}
