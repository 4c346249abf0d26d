test "the sky warms from plum to apricot" {
  plum = sky_color(0.0, 0.5)
  apricot = sky_color(1.0, 0.5)
  expect plum.green < plum.blue < 110 and plum.green < plum.red < 110
  expect apricot.red > 240 and apricot.red > apricot.green > apricot.blue
}

test "the sky only gets brighter" {
  altitude = each(0.0, 0.5, 1.0)
  for step in 0..100 {
    before = sky_color(F64(step) / 100.0, altitude)
    after = sky_color(F64(step + 1) / 100.0, altitude)
    expect after.red >= before.red and after.green >= before.green
  }
}
