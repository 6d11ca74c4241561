test "one wide photograph is chosen only if it's smaller than the close ones together" {
  close = [Offer { cost: 40, covers: [0] }, Offer { cost: 40, covers: [1] }]
  expect cheapest(2, close + [Offer { cost: 79, covers: [0, 1] }]) == [2]
  expect cheapest(2, close + [Offer { cost: 81, covers: [0, 1] }]) == [0, 1]
}

test "the best value for a start isn't always part of the cheapest set" {
  offers = [
    Offer { cost: 10, covers: [1, 2, 3, 4] },
    Offer { cost: 10, covers: [0, 1, 2] },
    Offer { cost: 10, covers: [3, 4, 5] },
  ]
  expect cheapest(6, offers) == [1, 2]
}

test "it's as cheap as trying every set" (drawn: [(u8, [Bool; 9]); 9]) {
  offers =
    drawn.map(((cost, shows)) => Offer { cost, covers: positions(9).filter(need => shows[need]) })

  coverable = Set.of(offers.flat_map(offer => offer.covers))

  var least = Int.max_value()
  for mask in 0..512 {
    set = positions(9).filter(at => ((mask >> at) & 1) == 1)
    if Set.of(set.flat_map(at => offers[at].covers)) == coverable {
      least = min(least, set.sum(at => offers[at].cost))
    }
  }

  chosen = cheapest(9, offers)
  expect Set.of(chosen.flat_map(at => offers[at].covers)) == coverable
  expect chosen.sum(at => offers[at].cost) == least
}

test "a long claim of neighboring views still gets the cheapest set" {
  var offers = List<Offer>()
  for need in 0..90 { offers.push(Offer { cost: 10, covers: [need] }) }
  for need in 0..88 {
    offers.push(Offer { cost: 24, covers: [need, need + 1, need + 2] })
  }

  expect cheapest(90, offers).sum(at => offers[at].cost) == 30 * 24
}
