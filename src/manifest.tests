fn claims(entries: [Str]) -> Text { `{"claims":[` + entries.join(",") + "]}" }

const plain = `{"id":"A","needs":{"roof/wide":800},"photos":[]}`

test "a claim has needs, and photographs in several sizes" {
  photo = `{"shows":["roof/wide"],"sizes":[{"file":"s","quality":800},{"file":"l","quality":4000}]}`
  entry = parse(claims([plain.replace("[]", "[{photo}]")])).claims[0]
  expect entry.id == "A" and entry.needs.get("roof/wide") == 800
  expect entry.photos[0].sizes.map(size => size.quality) == [800, 4000]
}

test "a manifest that could mislead the report is refused" {
  expect parse(claims([plain, plain])) fails Mistake.repeated_claim("A")
  expect parse(claims([`{"id":"A","needs":{},"photos":[]}`])) fails Mistake.no_needs("A")

  photo = `{"shows":[],"sizes":[{"file":"s","quality":1}]}`
  expect parse(claims([plain.replace("[]", "[{photo},{photo}]")])) fails Mistake.repeated_file(
    "A",
    "s",
  )
}

test "a bad name, quality or field is refused" {
  (good, bad) = each(
    (`"A"`, `" "`),
    (`"A"`, `"A\nB"`),
    ("roof/wide", `\u001b[2J`),
    ("800", "-1"),
    ("800", `800,"roof/wide":1`),
    ("photos", "fotos"),
  )
  expect parse(claims([plain.replace(good, bad)])) fails json.Error { .. }
}

fn with_urgent(value: Str) -> Text {
  claims([plain.replace(`"needs"`, `"urgent":` + value + `,"needs"`)])
}

test "a claim is only urgent if it says true, and anything but true or false is refused" {
  expect not parse(claims([plain])).claims[0].urgent
  expect not parse(with_urgent("false")).claims[0].urgent
  expect parse(with_urgent("true")).claims[0].urgent
  expect parse(with_urgent(each("null", "0", "1", `"true"`, "[]"))) fails json.Error { .. }
}
