import vectors { vec3 }

test correction {
  0x3f80_0000, 0x3f80_0000 => 0
  0x3f7f_ffff, 0x3f80_0000 => 1  // The float just below 1 has another exponent.
  0x3f80_0001, 0x3f80_0000 => 2
  0xbf80_0001, 0xbf80_0000 => 1
  0x8000_0000, 0           => 1
  0, 0x8000_0000           => 2
}

test "a prediction that isn't finite is replaced" {
  expect bits_if_finite(each(F32.nan(), F32.infinity()), 7) == 7
  expect bits_if_finite(1.0, 7) == 0x3f80_0000
}

test longest_last {
  vec3(-3.0, 2.0, 1.0)                  => [1, 2, 0]
  vec3(1.0, 3.0, -2.0)                  => [2, 0, 1]
  vec3(1.0, 1.0, 1.0)                   => [0, 1, 2]
  vec3(F64.nan(), F64.nan(), F64.nan()) => [0, 1, 2]
}
