test "a dot takes one step per pulse, crosses each seam once, and falls off the end" {
  panel_width = each(1, 2, 8, 63, 64)
  var chain = Chain(3, panel_width)
  chain.pulse(true)
  for x in reverse 0..3 * panel_width {
    expect dot_at(chain.registers, panel_width, x)
    expect chain.registers.sum(register => register.count_ones()) == 1
    chain.pulse(false)
  }

  expect chain.registers == [0, 0, 0]
}

test "the lamps change only when they're latched" {
  var chain = Chain(2, 2)
  for is_lit in [true, false, true, true] { chain.pulse(is_lit) }
  expect chain.latches == [0, 0]
  chain.latch()
  chain.pulse(false)
  expect chain.latches == [0b01, 0b11] and chain.registers == [0b10, 0b01]
}
