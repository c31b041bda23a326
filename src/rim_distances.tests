import ./float { all_bits }

// There are few positions and weights, so that pairs often merge and cancel.
fn marks_of(spots: [(i8, i8)]) -> List<Mark<Fraction>> {
  spots.first_items(8).sorted_by(spot => spot.0 % 5).map(((position, weight)) => Mark {
    position: Float.from_int(position % 5).shift(-1),
    weight: Fraction.from_int(weight % 3).div(Fraction.from_int(3)),
  })
}

test "each distance is visited once, with the weight of a plain count" (
  spots: [List<(i8, i8)>; 4],
  parity: Parity,
) {
  lists = spots.map(each => marks_of(each))
  pairings = [
    Pairing { first: lists[0], second: lists[1] },
    Pairing { first: lists[2], second: lists[3] },
  ]

  var expected = Map<Float, Fraction>()
  for pairing in pairings {
    for a in pairing.first {
      for b in pairing.second {
        (offset, product) = (b.position.sub(a.position, all_bits), a.weight.mul(b.weight))
        edit sum = expected.get_or_insert(offset.abs(), Fraction.from_int(0))
        sum = if parity is :odd and offset.sign() < 0 { sum.sub(product) } else { sum.add(product) }
      }
    }
  }

  expected.retain((_, weight) => weight.sign() != 0)
  each_from_rims(pairings, parity, (distance, weight) => {
    expect expected.swap_remove(distance) == weight
  })

  expect expected.is_empty()
}
