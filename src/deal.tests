const stepped = Terms {
  price: 3,
  steps: [Step { above: 100, price: 2 }, Step { above: 200, price: 0.5 }],
}

test "each GB is charged at its own step" {
  expect [0, 100, 101, 200, 300].map(gb => stepped.bill(gb)) == [0, 300_00, 302_00, 500_00, 550_00]
}

test "a retroactive step reprices the whole year once it's passed" {
  terms = Terms { ..stepped, stepping: :retroactive }
  expect [0, 100, 101, 200, 300].map(gb => terms.bill(gb)) == [0, 300_00, 202_00, 400_00, 150_00]
}

test "the minimum is paid until the traffic costs more" {
  terms = Terms { ..stepped, minimum: 400 }
  expect [0, 150, 151].map(gb => terms.bill(gb)) == [400_00, 400_00, 402_00]
}

test "a bill is rounded once, and half a cent goes up" {
  expect [49, 50, 149, 150].map(gb => Terms { price: 0.0001 }.bill(gb)) == [0, 1, 1, 2]
}

test "a promise is kept at exactly its volume" {
  expect [99, 100, 101].map(gb => Terms { price: 1, promise: 100 }.shortfall(gb)) == [1, 0, 0]
}

test "no volume or price is too large to bill" (terms: Terms, volume: Size) {
  expect terms.bill(volume) >= terms.minimum.units
}
