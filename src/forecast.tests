import ./picture { piece_size }
import ./samples { claim_of, needs_of, sample }

test "a claim that's beyond the budget is passed over for later ones" {
  claims = [claim_of(9), claim_of(90_000, is_urgent: true), claim_of(5), claim_of(1, views: "az")]
  expect Forecast(claims, 100_000) == Forecast { to_send: [2, 0], beyond: [1] }
  expect Forecast(claims, 0) == Forecast { to_send: [], beyond: [1, 2, 0] }
  expect Forecast(claims, none) == Forecast { to_send: [1, 2, 0], beyond: [] }
}

test "stored pieces cost nothing more, unlike one that's on its way" {
  var inspection = claim_of(2 * piece_size + 7)
  inspection.finish(0, 0, :answered(:stored))
  inspection.begin(0, 1)
  expect inspection.load() == claim_of(piece_size + 7).load() and inspection.load().tries == 2
}

type Bytes = Int where 1 <= it <= 200_000
type Spent = Int where 0 <= it <= 100_000

// Each size is of a picture that the claim needs.
data Case { is_urgent: Bool, sizes: (Bytes, Bytes?) }

fn inspection_of(case: Case) -> Inspection {
  first = sample(0, "a", 2, case.sizes.0)
  second = case.sizes.1 else return Inspection("A", needs_of("a"), [first], case.is_urgent)
  Inspection("A", needs_of("ab"), [first, sample(1, "b", 2, second)], case.is_urgent)
}

// A slow model, which runs the meter over every piece. Returns its count, or none if a try lacks
// its room.
fn count_after(claims: [Inspection], allowance: Int, spent: Int) -> Int? {
  var count = spent
  for inspection in claims {
    for picture in inspection.pictures {
      for offset in 0..picture.stamp.size by 65_536 {
        size = min(65_536, picture.stamp.size - offset)
        if count + cost.at_most(inspection.id, picture.label, size) + 567_979 > allowance {
          return none
        }

        request = cost.request_head(inspection.id, picture.label) + size
        count += cost.exchange(request, 1028, count == spent)
      }
    }
  }

  count
}

test "at and just below each least allowance, the forecast is what the meter would allow" (
  cases: [Case; 4],
  spent: Spent,
) {
  claims = cases.map(inspection_of)
  order = positions(4).sorted_by(at => {
    (not cases[at].is_urgent, cases[at].sizes.0 + (cases[at].sizes.1 else 0))
  })

  for count in 1..=4 {
    for only_urgent in [false, true] {
      few = claims[..count]
      wanted = few.filter(each => each.is_urgent or not only_urgent)
      least = least_allowance(few, spent, only_urgent) else {
        expect wanted.is_empty()
        continue
      }

      expect count_after(wanted, least, spent) is not none
      expect count_after(wanted, least - 1, spent) is none
      for allowance in [least, least - 1] {
        var expected = Forecast { to_send: [], beyond: [] }
        for at in order {
          tried = (expected.to_send + [at]).map(each => claims[each])
          if count_after(tried, allowance, spent) is none {
            expected.beyond.push(at)
          } else {
            expected.to_send.push(at)
          }
        }

        expect Forecast(claims, cost.budget(allowance, spent)) == expected
      }
    }
  }
}
