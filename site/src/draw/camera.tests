test "the lens enlarges what's under it without moving it, and keeps the members in order" {
  plain = Camera { width: 1000.0, height: 500.0, meters_in_view: 95.0 }
  at = each(0.0, 40.5, 86.0)
  lens = Camera { ..plain, lens_meters: at, lens_strength: 1.0 }
  expect (plain.meters_at(lens.x(at)) - at).abs() < 0.001
  expect lens.member_size(at) > 1.5 * plain.member_size(at)
  for meters in -8..100 { expect lens.x(F64(meters)) < lens.x(F64(meters + 1)) }
}
