// The list of claims that are ready for review and of what the others lack, and the plan for them.
import ./forecast { Forecast }
import ./inspection { Inspection, is_acknowledged }
import ./picture { Need, Picture }
import ./selection

const megabyte = 1_000_000

// The sixth rule and the first, as the adjuster reads them. Only the reason after each lacking view
// is left to the code.
pub spec fn listing(inspections: [Inspection]) -> [u8] {
  ready = inspections.filter(each => each.is_covered())
  others = inspections.filter(each => not each.is_covered())
  "Ready for review: {ready.size}\n".bytes
    + ready.flat_map(each => indented_name(each) + "\n".bytes)
    + "Not ready: {others.size}\n".bytes
    + others.flat_map(each => gap_listing(each))
}

spec fn indented_name(inspection: Inspection) -> [u8] {
  "  {inspection.id}".bytes + if inspection.is_urgent { " (urgent)".bytes } else { "".bytes }
}

spec fn gap_listing(inspection: Inspection) -> [u8] {
  indented_name(inspection)
    + " lacks\n".bytes
    + inspection.needs
      .filter(need => not is_acknowledged(need, inspection.pictures))
      .flat_map(
        need => "    {need.view} at quality {need.quality}: {explain(inspection, need)}\n".bytes
      )
}

pub fn describe(inspections: [Inspection]) -> Text {
  claim result.bytes == listing(inspections)

  ready = inspections.filter(each => each.is_ready())
  others = inspections.filter(each => not each.is_ready())
  prove identical(ready, inspections.filter(each => each.is_covered()))
  prove identical(others, inspections.filter(each => not each.is_covered()))
  ids = ready.map(each => "  {title(each)}\n").join("")
  prove ids.bytes == ready.flat_map(each => indented_name(each) + "\n".bytes)
  gaps = others.map(describe_gaps).join("")
  prove gaps.bytes == others.flat_map(each => gap_listing(each))
  "Ready for review: {ready.size}\n{ids}Not ready: {others.size}\n{gaps}"
}

// A claim that has been started again always lacks something.
pub fn describe_restart(inspections: [Inspection]) -> Text {
  "Starting again:\n{inspections.map(describe_gaps).join("")}"
}

pub fn satellite_use(spent: Size, allowance: Size?) -> Text {
  out_of = allowance.map(bytes => " of {bytes.with_commas()}") else ""
  "Satellite bytes used: {spent.with_commas()}{out_of}\n"
}

// `spent` is what earlier runs have used.
pub fn describe_plan(
  inspections: [Inspection],
  outlook: Forecast,
  spent: Size,
  has_allowance: Bool,
) -> Text {
  var text = "Ready for review: {inspections.count(each => each.is_ready())}\n"
  text.add(describe_sizes("To send", inspections, outlook.to_send))
  if has_allowance {
    text.add(describe_sizes("Beyond the allowance", inspections, outlook.beyond))
  }

  hopeless = inspections.filter(each => not each.can_be_completed())
  text.add("Can't be completed: {hopeless.size}\n")
  for inspection in hopeless {
    text.add("  {title(inspection)}\n")
    for need in inspection.needs {
      if not selection.is_possible(need, inspection.pictures) {
        text.add(describe_gap(inspection, need))
      }
    }
  }

  for (words, only_urgent) in [("the urgent claims", true), ("all", false)] {
    bytes = forecast.least_allowance(inspections, spent, only_urgent) else continue
    text.add("Allowance for {words}: {bytes.ceil_div(megabyte)}MB\n")
  }

  text
}

fn describe_sizes(heading: Str, inspections: [Inspection], chosen: [Size]) -> Text {
  var text = "{heading}: {chosen.size}\n"
  for at in chosen {
    text.add("  {title(inspections[at])}: {inspections[at].bytes_left().with_commas()} bytes\n")
  }

  text
}

fn title(inspection: Inspection) -> Text {
  if inspection.is_urgent { "{inspection.id} (urgent)" } else { inspection.id }
}

fn describe_gaps(inspection: Inspection) -> Text {
  claim result.bytes == gap_listing(inspection)

  var text = "  {title(inspection)} lacks\n"
  for need in inspection.lacking() { text.add(describe_gap(inspection, need)) }
  text
}

fn describe_gap(inspection: Inspection, need: Need) -> Text {
  "    {need.view} at quality {need.quality}: {explain(inspection, need)}\n"
}

fn explain(inspection: Inspection, need: Need) -> Text {
  for at, picture in inspection.pictures {
    if inspection.roles[at] is :required and picture.covers(need) {
      return "{picture.label.file} has {picture.bytes_left().with_commas()} bytes left to send"
    }
  }

  showing = inspection.pictures.filter(picture => picture.label.shows.has(need.view))
  if showing.is_empty() { return "no photograph shows it" }
  showing.map(picture => "{picture.label.file} {obstacle(picture, need)}").join("; ")
}

// Says why a picture of the right view doesn't meet a need.
fn obstacle(picture: Picture, need: Need) -> Text {
  quality = picture.label.quality
  if quality < need.quality { return "only has quality {quality}" }
  match picture.status {
    :rejected(:too_small) => "was rejected as too small"
    :rejected(:unusable) => "was rejected as unusable"
    :ruled_out => "is ruled out by the rejection of another size"
    :set_aside(:refused(code)) => "was refused with HTTP status {code}"
    :set_aside(:no_verdict) => "was sent twice and got no verdict"
    :set_aside(:kept_failing) => "kept failing while other pictures got through"
    :unreadable(reason) => "can't be read ({reason})"
    :open | :accepted => panic("a view that this picture could meet has been met or planned")
  }
}
