import ./body { body_of }

test "a body stands on what it has" {
  expect stance_of(body_of([:neck])) == :lying
  expect stance_of(body_of([:arm, :arm, :hand])) == :propped
  expect stance_of(body_of([:arm, :arm, :hand, :hand])) == :handstand
  expect stance_of(body_of([:arm, :leg])) == :crouched
  expect stance_of(body_of([:leg])) == :upright
  expect stance_of(body_of([:arm, :leg, :leg])) == :upright
}

test "there's a limb for each arm, leg and neck, and one hand makes just one arm whole" {
  limbs = Gait.of(body_of([:arm, :arm, :hand, :leg, :neck, :head])).limbs
  expect limbs.map(limb => limb.kind) == [:neck, :leg, :arm, :arm]
  expect limbs.map(limb => limb.is_whole) == [true, false, true, false]
}

test "one leg pushes back at full stretch while the other swings forward tucked in" {
  [near, far] = Gait.of(body_of([:leg, :leg])).limbs else panic("there are two legs")
  expect near.tip(0.1, 1.0).x < near.tip(0.0, 1.0).x
  expect far.tip(0.1, 1.0).x > far.tip(0.0, 1.0).x
  expect (near.tip(0.0, 1.0) - near.root).length().is_near(68.0, 0.01)
  expect (far.tip(0.0, 1.0) - far.root).length().is_near(39.44, 0.01)
}

test "without effort, a limb hangs still" {
  limb = Gait.of(body_of([:arm])).limbs[0]
  expect limb.tip(each(1.0, 2.0, 4.0), 0.0) == limb.tip(0.0, 0.0)
}
