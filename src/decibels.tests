test level_of {
  0                       => 0
  1                       => 0
  10_000_000_000          => 0
  10_115_794_542          => 0
  10_115_794_543          => 1
  20_000_000_000          => 30
  10_000_000_000_000_000  => 600
  20_000_000_000_000_000  => 630
  100_000_000_000_000_000 => 700
  i128.max_value()        => 2800
}

test "a level is the logarithm of its energy, to the nearest tenth" (extra: u32, shift: u8) {
  energy = i128(10_000_000_000 + Int(extra) * 1000) << (Int(shift) % 40)
  exact = 100.0 * (F64(energy) / 1e10).log10()
  expect (F64(level_of(energy)) - exact).abs() <= 0.500001
}

fn lden(day: F64, evening: F64, night: F64) -> Text {
  energy = day_evening_night(ratio_of(day), ratio_of(evening), ratio_of(night))
  (10.0 * energy.log10()).to_fixed(1)
}

test lden {
  60.0, 55.0, 50.0                       => "60.0"
  60.0, 60.0, 60.0                       => "66.4"
  60.0, -F64.infinity(), -F64.infinity() => "57.0"
  -F64.infinity(), 60.0, -F64.infinity() => "57.2"
  -F64.infinity(), -F64.infinity(), 60.0 => "65.2"
}

test "every cut takes off its own decibels, to within 0.00001 dB" {
  energy: i128 = each(10_000_000_000 << 44, i128.max_value())
  expect lowered(energy, 0) == energy
  for cut in 1..=max_tenths {
    taken_off = 10.0 * (F64(energy) / F64(lowered(energy, cut))).log10()
    expect (taken_off - F64(cut) / 10.0).abs() <= 0.00001
  }
}
