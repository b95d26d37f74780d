// Steps until the first moth has landed.
fn landed_on(cloth: Cloth, seed: Int) -> Moths {
  var moths = Moths(seed)
  moths.lure(60, cloth, [])
  for _ in 0..200 {
    if moths.all[0].errand == :arriving { expect moths.step(0.1, []) == [] }
  }

  expect moths.all[0].errand == :feeding
  moths
}

test "a moth lands, eats a hole and leaves" {
  var cloth = Cloth(60, 60), moths = landed_on(cloth, each(0..20))
  for _ in 0..60 {
    for meal in moths.step(0.5, []) {
      for scuff in meal.scuffs { cloth.wear(scuff.spot, scuff.amount) }
    }
  }

  expect survey.find_damage(cloth).size == 1 and moths.all == []
}

test "a moth goes for the old fabric before the darns" {
  var cloth = Cloth(90, 60)
  cloth.cover(spot => spot.x < 50)
  expect landed_on(cloth, each(0..10)).all[0].at.x > 50
}

test "a moth that's disturbed flies off hungry" {
  var moths = landed_on(Cloth(60, 60), 1)
  expect moths.step(1, [moths.all[0].at + 3]) == []
  expect moths.all[0].errand == :leaving
}
