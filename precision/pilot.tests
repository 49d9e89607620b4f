import ../tests/helpers {
  frozen_settings, more_when_far_out, normal_from, normal_start, settled_normal, start_at,
  with_start_for_pairs,
}

test "the larger a batch is, the narrower its margin" {
  model = settled_normal()
  (needed, least, most) = each((100, 1.5, 3.0), (2500, 1.3, 2.0), (40_000, 1.25, 1.5))
  pairs =
    choose_pairs(model, frozen_settings(), each(1..=5), [1.0 / F64(needed).sqrt()], 1_000_000, 1)
  expect least < F64(pairs) / F64(needed) < most
}

test "a figure that's out of reach gets all that the pilot leaves, which is most of the cap" {
  model = settled_normal()
  (cap, pilot) = each((500, 200), (7999, 200), (8000, 400), (100_000, 3200))
  expect choose_pairs(model, frozen_settings(), 1, [each(1e-5, 5e-324)], cap, 1) == cap - pilot
}

test "a quantity that never varies needs the fewest pairs, whatever its figure and the cap" {
  expect choose_pairs(normal_from([3.0]), frozen_settings(), 1, [5e-324], Int.max_value(), 1) == 100
}

test "one wild pair in the first round doesn't set the size of the batch" {
  seed = each(1..=5)
  model = with_start_for_pairs(settled_normal(), pilot_seed(seed, 0), 0, 1, start_at(_, [50.0]))

  // It takes 2,500 pairs, and the first round alone would call for about 70,000. In a pilot of
  // 1,600 the wild pair makes the variance 2.6, which with the margin calls for about 10,000.
  expect 9000 < choose_pairs(model, frozen_settings(), seed, [0.02], 100_000, 1) < 11_000
}

test "every round has to have the same number of quantities" {
  // Pairs of the pilot's first round start near 0, and all others at 1000.
  far_out = Model { ..normal_from([1000.0]), quantities: more_when_far_out }
  model = with_start_for_pairs(far_out, pilot_seed(1, 0), 0, first_pilot_pairs, normal_start)
  expect choose_pairs(model, frozen_settings(), 1, [1.0], 100_000, 1) == 100
  expect choose_pairs(
    model,
    frozen_settings(),
    1,
    [0.001],
    100_000,
    1,
  ) fails ModelError.uneven_quantities
}
