test "a name can be seen just when comparing names leaves something of it" {
  set_time_limit(2m)

  // These have every space and every invisible character.
  (from, to) = each((0, 0x3200), (0xfe00, 0x10000), (0x1bc00, 0x1d200), (0xe0000, 0xe1100))
  for code in from..to {
    name: Text = "\u{ad} {Char(code)}"
    expect is_visible(name) == (key_of(name) != "")
  }
}
