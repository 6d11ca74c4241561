import ./picture { piece_size }
import ./samples { sample }

fn photograph() -> Picture { sample(0, "ab", 2, 2 * piece_size) }

fn saved(answers: [(Size, Answer)]) -> Text {
  picture = photograph()
  answers
    .map(((piece, answer)) => {
      json.encode(Line {
        subject: subject("A", picture.label),
        stamp: picture.stamp,
        quality: picture.label.quality,
        piece,
        answer,
      })
    })
    .join("\n")
}

test "stored pieces are remembered, and a torn line is skipped" {
  text = saved([(0, :stored), (1, :accepted)])
  picture = History(text[..text.size - 1]).restore("A", photograph())
  expect picture.status == :open and picture.pieces == [:stored, :unsent]
}

test "a verdict isn't applied to another claim or file, other views or a changed file" {
  history = History(saved([(1, :accepted)]))
  expect history.restore("A", sample(7, "ba", 2, 2 * piece_size)).status is :open
  expect history.restore("A", sample(0, "ba", 2, 2 * piece_size)).status is :accepted
  expect history.restore("B", photograph()).status is :open
  expect history.restore("A", sample(0, "abc", 2, 2 * piece_size)).status is :open
  expect history.restore("A", sample(0, "ab", 2, 2 * piece_size + 1)).status is :open
}

test "a verdict outlasts its file, but mere progress doesn't" {
  gone = Picture.unreadable(photograph().label, "it's missing")
  expect History(saved([(0, :stored), (1, :accepted)])).restore("A", gone).status is :accepted
  expect History(saved([(0, :stored)])).restore("A", gone).status is :unreadable(_)
}

test "a picture that never got a verdict starts afresh" {
  picture = History(saved([(0, :stored), (1, :stored), (0, :stored), (1, :stored)]))
    .restore("A", photograph())
  expect picture.status == :open and picture.pieces == [:unsent, :unsent]
}

test "a line with no quality, from an earlier release, holds only while its file is there" {
  text = saved([(1, :accepted)]).replace(`"quality":2,`, "")
  gone = Picture.unreadable(photograph().label, "it's missing")
  expect History(text).restore("A", photograph()).status is :accepted
  expect History(text).restore("A", gone).status is :unreadable(_)
}
