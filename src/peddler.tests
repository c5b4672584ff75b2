const odile = Peddler { stock: [:honey_jar, :fruitcake, :toboggan, :tuba, :generator] }

test "a town object buys stock that's worth up to 2 more" {
  expect odile.accepts(:roller_skate, each(:fruitcake, :toboggan, :tuba))
  expect not odile.accepts(:roller_skate, :generator)
}

test "she's sick of her stock, even when it's offered back" {
  expect odile.value(:tuba) == 2 and odile.value(:hammock) == 5
  expect not odile.accepts(:tuba, :generator)
}

test "an object that she has taken in isn't marked down" {
  expect not odile.accepts(:teapot, :roller_skate)
}
