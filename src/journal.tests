import ./inspection { Inspection }
import ./picture { Reason, Status, piece_size }
import ./samples { needs_of, sample }

fn photograph() -> Picture { sample(0, "ab", 2, 2 * piece_size) }

fn saved(answers: [(Size, Answer)]) -> Text {
  picture = photograph()
  answers
    .map(((piece, answer)) => {
      json.encode(Line {
        subject: subject("A", picture.label),
        stamp: picture.stamp,
        quality: picture.label.quality,
        piece,
        answer,
      })
    })
    .join("\n")
}

test "stored pieces are remembered, and a torn line is skipped" {
  text = saved([(0, :stored), (1, :accepted)])
  picture = History(text[..text.size - 1]).restore("A", photograph())
  expect picture.status == :open and picture.pieces == [:stored, :unsent]
}

test "a verdict isn't applied to another claim or file, other views or a changed file" {
  history = History(saved([(1, :accepted)]))
  expect history.restore("A", sample(7, "ba", 2, 2 * piece_size)).status is :open
  expect history.restore("A", sample(0, "ba", 2, 2 * piece_size)).status is :accepted
  expect history.restore("B", photograph()).status is :open
  expect history.restore("A", sample(0, "abc", 2, 2 * piece_size)).status is :open
  expect history.restore("A", sample(0, "ab", 2, 2 * piece_size + 1)).status is :open
}

test "a verdict outlasts its file, but mere progress doesn't" {
  gone = Picture.unreadable(photograph().label, "it's missing")
  expect History(saved([(0, :stored), (1, :accepted)])).restore("A", gone).status is :accepted
  expect History(saved([(0, :stored)])).restore("A", gone).status is :unreadable(_)
}

test "a picture that never got a verdict starts afresh" {
  picture = History(saved([(0, :stored), (1, :stored), (0, :stored), (1, :stored)]))
    .restore("A", photograph())
  expect picture.status == :open and picture.pieces == [:unsent, :unsent]
}

test "a line with no quality, from an earlier release, holds only while its file is there" {
  text = saved([(1, :accepted)]).replace(`"quality":2,`, "")
  gone = Picture.unreadable(photograph().label, "it's missing")
  expect History(text).restore("A", photograph()).status is :accepted
  expect History(text).restore("A", gone).status is :unreadable(_)
}

fn restart(claim_id: Str) -> Text { "\n{json.encode(Restart { started_again: claim_id })}\n" }

fn removed() -> Picture { Picture.unreadable(photograph().label, "it's missing") }

test "a restart undoes what was stored or accepted, even of a file that's gone" {
  text = each(saved([(0, :stored)]), saved([(0, :stored), (1, :accepted)]))
  history = History(text + restart("A"))
  picture = history.restore("A", photograph())
  expect picture.status == :open and picture.pieces == [:unsent, :unsent]
  expect history.restore("A", removed()).status == :unreadable("it's missing")
}

test "answers after a restart count, until the next one" {
  text = saved([(0, :stored)]) + restart("A") + saved([(1, :stored)])
  expect History(text).restore("A", photograph()).pieces == [:unsent, :stored]

  whole = text + "\n" + saved([(0, :accepted)])
  found = each(photograph(), removed())
  expect History(whole).restore("A", found).status is :accepted
  expect History(whole + restart("A")).restore("A", found).status == found.status
}

test "a restart that's torn, or is another claim's, undoes nothing" {
  line = each(restart("a"), restart("AA"), restart("A").replace("\}", ""))
  expect History(saved([(1, :accepted)]) + line).restore("A", photograph()).status is :accepted
}

test "a rejection outlasts a restart" {
  history = History(saved([(0, :stored), (1, :rejected(:too_small))]) + restart("A"))
  expect history.restore("A", each(photograph(), removed())).status == :rejected(:too_small)
}

test "a restart doesn't pin an earlier file's rejection on the one that replaced it" {
  size = 2 * piece_size
  earlier = saved([(1, :rejected(:unusable))]).replace("{size}", "{size + 1}")
  history = History("{earlier}\n{saved([(1, :accepted)])}{restart("A")}")
  expect history.restore("A", removed()).status == :unreadable("it's missing")
  expect history.restore("A", photograph()).status is :open
  expect history.restore("A", sample(0, "ab", 2, size + 1)).status is :rejected(_)
}

test "an undone verdict doesn't lend its quality to a later one" {
  accepted = saved([(1, :accepted)])
  later = accepted.replace(`"quality":2,`, `"quality":1,`)
  expect History(accepted + restart("A") + later).restore("A", removed()).status is :unreadable(_)
}

// What happens to one of two claims that share a file. `answer` is none for a restart.
data Event { is_a: Bool, is_first_piece: Bool, answer: Answer? }

fn history_of(events: [Event]) -> History {
  lines = events.map(event => {
    id = if event.is_a { "A" } else { "B" }
    answer = event.answer else return restart(id)
    saved([(if event.is_first_piece { 0 } else { 1 }, answer)]).replace(`"A"`, "\"{id}\"")
  })

  History(lines.join("\n"))
}

test "a claim stands as if it alone had been sent, and only rejected before its last restart" (
  events: List<Event>,
) {
  var kept = List<Event>()
  for event in events.filter(event => event.is_a) {
    if event.answer is none {
      kept.retain(earlier => earlier.answer is some(:rejected(_)))
    } else {
      kept.push(event)
    }
  }

  history = history_of(events)

  // All that's left of an undone acceptance is that it spares the file from being ruled out.
  was_accepted = events.any(event => event.is_a and event.answer is some(:accepted))
  found = if was_accepted { photograph().once_accepted() } else { photograph() }
  expect history.restore("A", photograph()) == history_of(kept).restore("A", found)
  expect history.restore("A", removed())
    == history_of(events.filter(event => event.is_a)).restore("A", removed())
}

type Rung = Int where 0 <= it <= 2

// What may happen to a photograph with three sizes, which claims A and B share.
type Step = judge(size: Rung, reason: Reason?, is_a: Bool) | retake(size: Rung) | start_again

test "a rejection rules out the usual sizes, but never an unchanged one that was last accepted" (
  steps: [Step; 6],
  live: (Rung, Reason)?,
) {
  var files = List.filled_by(3, n => sample(0, "a", 2 + n, 10)), text = ""
  var latest: [Answer?; 3] = [none, none, none], is_delivered = [false; 3]
  for step in steps {
    match step {
      :judge(size, reason, is_a) => {
        // The program sends no picture that has a verdict.
        if is_a and (is_delivered[size] or latest[size] is some(:rejected(_))) { continue }
        answer: Answer = if reason is some(why) { :rejected(why) } else { :accepted }
        about = subject(if is_a { "A" } else { "B" }, files[size].label)
        text.add(
          "{json.encode(Line { subject: about, stamp: files[size].stamp, piece: 0, answer })}\n"
        )
        if is_a {
          (latest[size], is_delivered[size]) = (answer, reason is none)
        }
      }
      :retake(size) => {
        files[size] = sample(0, "a", 2 + size, files[size].stamp.size + 1)
        (latest[size], is_delivered[size]) = (none, false)
      }
      :start_again => {
        text.add(restart("A"))
        is_delivered = [false; 3]
      }
    }
  }

  // One more rejection may come during the run.
  history = History(text)
  var inspection = Inspection("A", needs_of("a"), files.map(file => history.restore("A", file)))
  if live is some((size, reason)) and inspection.pictures[size].status is :open {
    inspection.finish(size, 0, :answered(:rejected(reason)))
    latest[size] = :rejected(reason)
  }

  for size, picture in inspection.pictures {
    is_barred = latest.has(:rejected(:unusable)) or latest[size..].has(:rejected(:too_small))
    expect picture.status == match latest[size] {
      some(:rejected(reason)) => Status.rejected(reason)
      some(_) => if is_delivered[size] { Status.accepted } else { Status.open }
      none => if is_barred { Status.ruled_out } else { Status.open }
    }
  }
}
