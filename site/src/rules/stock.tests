test "hauling moves rope from the shaft to the drum, and stops when either is empty" {
  var stock = Stock(100, 20)
  expect stock.haul(30) == 30 and (stock.out, stock.coiled) == (70, 50)
  expect stock.haul(-80) == -50 and (stock.out, stock.coiled) == (120, 0)
  expect stock.haul(500) == 120 and (stock.out, stock.coiled) == (0, 120)
}

expect to_mils(1.5) == 18_000 and to_feet(18_000) == 1.5
expect to_mils(0.00001) == 1
