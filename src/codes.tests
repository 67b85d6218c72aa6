test "a code is two groups of five, and differs each time" {
  code = random()
  expect code.size == 11 and code[5] == '-' and code != random()
}

test "a code can be typed loosely, but not wrongly" {
  expect fingerprint(each("k7qm3xpa29", " K7QM3 – XPA29 ")) == fingerprint("K7QM3-XPA29")
  expect fingerprint(each("K7QM3-XPA28", "K7QM3", "")) != fingerprint("K7QM3-XPA29")
}
