test "an amount is lowered to where one less wouldn't do, whichever amounts do" (
  others: List<Bool>,
) {
  holds = others + [true]
  amount = just_enough(others.size * 1000, tried => holds[tried / 1000])
  expect amount % 1000 == 0 and holds[amount / 1000]
  expect if holds[0] { amount == 0 } else { not holds[amount / 1000 - 1] }
}

test "too much is lowered to where one more wouldn't fit, whichever amounts fit" (
  between: List<Bool>,
) {
  fits = [true] + between + [false]
  amount = just_fitting((between.size + 1) * 1000, tried => fits[tried / 1000])
  expect amount % 1000 == 0 and fits[amount / 1000] and not fits[amount / 1000 + 1]
}
