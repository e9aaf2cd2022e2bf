import ./body { body_of, walker }

test "a walker's feet are drawn on the sand and never in it, with the knees forward" {
  sand = Ground([])
  var creature = Creature(body_of(walker)), footfalls = 0
  for _ in 0..600 {
    creature.step(sand, :right)
    pose = Pose.of(creature, sand)
    for leg in pose.limbs.filter(it => it.limb.kind == :leg) {
      sole = (pose.position + leg.tip.turned(pose.tilt)).y + 5.0
      if sole > -0.001 { footfalls += 1 }
      expect sole < 0.001
      expect leg.joint.x > (leg.root.x + leg.tip.x) / 2.0
    }
  }

  expect footfalls > 300
}
