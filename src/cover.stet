// Finds a cheap set of offers that covers a list of needs. This is weighted set cover, which has no
// quick exact method, so the search is bounded. It only proposes: selection.stet makes sure of
// the cover.

import ./lists { positions }

// `covers` has the positions of needs.
pub data Offer { cost: Size, covers: List<Size> }

// Nine needs have at most this many states, so up to there the answer is always the cheapest.
const max_states = 256

// A way to cover the needs so far. `ahead` has the later needs that it happens to cover, in order.
data Partial { cost: Int, chosen: List<Size>, ahead: List<Size> }

// Returns the positions of the chosen offers. A need that nothing covers is passed over.
//
// It takes the needs in order. Two ways that cover the same later needs have the same future, so
// only the cheaper is kept. A photograph shows views that are near each other, so few ways differ.
pub fn cheapest(need_count: Size, offers: [Offer]) -> List<Size> {
  offers_for = List.filled_by(need_count, need => {
    positions(offers.size).filter(at => offers[at].covers.has(need))
  })

  shares =
    offers_for.map(ats => ats.map(at => offers[at].cost / offers[at].covers.size).min() else 0)

  var partials: List<Partial> = [Partial { cost: 0, chosen: [], ahead: [] }]
  for need, candidates in offers_for {
    if candidates.is_empty() { continue }
    partials = extend(partials, need, offers, candidates)

    // A dearer way may be the better one if it has covered more, so that's credited to it.
    partials.sort_by_int(partial => partial.cost - partial.ahead.sum(later => shares[later]))
    partials.truncate(max_states)
  }

  partials[0].chosen
}

// Returns the cheapest ways to cover `need` as well.
fn extend(partials: [Partial], need: Size, offers: [Offer], candidates: [Size]) -> List<Partial> {
  var best = Map<List<Size>, Partial>()
  for partial in partials {
    if partial.ahead.first() == need {
      keep_if_cheaper(edit best, Partial { ..partial, ahead: copy partial.ahead[1..] })
      continue
    }

    for at in candidates {
      var ahead = (partial.ahead + offers[at].covers.filter(later => later > need)).sorted()
      ahead.dedup()
      cost = partial.cost + offers[at].cost
      keep_if_cheaper(edit best, Partial { cost, chosen: partial.chosen + [at], ahead })
    }
  }

  best.values()
}

fn keep_if_cheaper(edit best: Map<List<Size>, Partial>, take partial: Partial) {
  if best.get(partial.ahead) is some(rival) and rival.cost <= partial.cost { return }
  best[copy partial.ahead] = partial
}
