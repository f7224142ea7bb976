// Why the parts beyond a joint swing as one piece: rounding puts each point along a limb out by at
// most 2 micrometers for each millimeter, and that adds up from the turned joint outward.
part of puppet

// How far it is from the seat to a joint, along the limbs.
spec fn Joint.depth(self) -> Int {
  decreases Int(self)

  if @parent is some(parent) { parent.depth() + @mount } else { 0 }
}

proof fn pivot_swings(pose: Pose, turned: Joint, steps: Int, joint: Joint) {
  require joint == turned or joint.is_beyond(turned)
  decreases Int(joint)

  spec center = pose.limb(turned).pivot
  spec after = pose.turned(turned, steps)
  claim is_swung(pose.limb(joint).pivot, after.limb(joint).pivot, center, steps, 2 * joint.depth())

  if joint == turned {
    prove joint.depth() >= 0
  } else if joint.parent is some(parent) {
    pivot_swings(pose, turned, steps, parent)

    // The parent's limb, which this joint is mounted on, turns by the same steps.
    a_turn_moves_only_what_is_beyond(pose, turned, steps, parent)
    is_mounted(pose, joint)
    is_mounted(after, joint)
    limb_swings(
      pose.limb(parent),
      after.limb(parent),
      center,
      steps,
      2 * parent.depth(),
      joint.mount,
    )
  }
}

proof fn is_mounted(pose: Pose, joint: Joint) {
  spec limb = pose.limb(joint)
  claim limb.tip == limb.pivot.moved(limb.heading, joint.length)
  claim if joint.parent is some(parent) {
    limb.pivot == pose.limb(parent).pivot.moved(pose.limb(parent).heading, joint.mount)
  }
}

// If a limb's pivot and heading have swung, so has each point along it.
proof fn limb_swings(
  before: Limb,
  after: Limb,
  center: Point,
  steps: Int,
  slack: Int,
  along: Millimeters,
) {
  require is_swung(before.pivot, after.pivot, center, steps, slack)
  require after.heading == before.heading + steps

  spec from = before.pivot.moved(before.heading, along)
  spec to = after.pivot.moved(after.heading, along)
  claim is_swung(from, to, center, steps, slack + 2 * along)

  spec heading = before.heading.floor_mod(steps_per_turn)
  spec turn = steps.floor_mod(steps_per_turn)
  spec a = directions[heading]
  spec b = directions[turn]
  spec sum = directions[(heading + turn) % steps_per_turn]

  // The compass's rule bounds the error in one millimeter, and the rest scales that up.
  prove is_sum(sum, a, b)
  prove from.x == before.pivot.x + a.x * along and from.y == before.pivot.y + a.y * along
  scales(1000 * sum.x - (a.x * b.x - a.y * b.y), along)
  scales(1000 * sum.y - (a.x * b.y + a.y * b.x), along)
}

proof fn scales(error: Int, along: Int) {
  require error.abs() <= 2000, along >= 0
  claim -2000 * along <= error * along <= 2000 * along
}
