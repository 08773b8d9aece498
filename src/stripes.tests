type Thousandths = Int where 1 <= it <= 1_000_000

test "stripes stay between one and two times the closest spacing" (rate: Thousandths, value: i16) {
  found = place(Ruling { value: F64(value) / 7.0, rate: F64(rate) / 1000.0 }, 10.0)
  expect 2 * 10 * 256 <= found.period <= 2 * 20 * 256
}

test "every other stripe fades and is then dropped as they crowd" {
  roomy = place(Ruling { value: 2.0, rate: 1.0 / 16.0 }, 10.0)
  expect roomy == Place { period: 32 * 256, offset: 0, strength: black }
  expect place(Ruling { value: 2.0, rate: 1.0 / 10.1 }, 10.0).strength < 50

  // Stripe 2 was a lasting one. With stripes 1 and 3 gone, it's the next to fade.
  crowded = place(Ruling { value: 2.0, rate: 1.0 / 8.0 }, 10.0)
  expect crowded == Place { period: 32 * 256, offset: 16 * 256, strength: black }
}

test "stripes are added between the old ones as they spread" {
  expect place(Ruling { value: 0.5, rate: 1.0 / 32.0 }, 10.0).offset == 16 * 256
  expect place(Ruling { value: 1.0, rate: 1.0 / 32.0 }, 10.0).offset == 0
}

test "a stripe that's kept doesn't move" (rate: Thousandths) {
  expect place(Ruling { value: -65536.0, rate: F64(rate) / 1000.0 }, 10.0).offset == 0
}
