test "a scrap gives its very last length, but no more" {
  var basket = Basket(List.filled(slot_count, Scrap { dye: :poppy, length: 10 }))
  expect not basket.draw(2, 11)
  expect basket.draw(2, 10)
  expect basket.scraps.map(scrap => scrap.length) == [10, 10, 0, 10, 10, 10, 10]
}

test "the end of a scrap that's replaced becomes an offcut" {
  var basket = Basket(List.filled(slot_count, Scrap { dye: :poppy, length: 10 }))
  expect basket.draw(0, 7)
  basket.restock(0, Scrap { dye: :sky, length: 50 })
  expect (basket.supplied, basket.drawn, basket.offcuts) == (120, 7, 3)
}
