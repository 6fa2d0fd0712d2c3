// The acrobat's poses. In each she faces right, and the origin is where she would grip a rope.
import ../rules/point { Point }

pub data Limb { joint: Point, tip: Point }
pub Limb is vector

pub data Pose {
  head: Point,
  shoulder: Point,
  hip: Point,
  back_arm: Limb,
  front_arm: Limb,
  back_leg: Limb,
  front_leg: Limb,
}

pub Pose is vector

pub fn Pose.toward(self, other: Pose, share: F64) -> Pose {
  self + (other - self) * share.clamp(0.0, 1.0)
}

fn at(x: F64, y: F64) -> Point { Point { x, y } }

fn limb(joint: Point, tip: Point) -> Limb { Limb { joint, tip } }

pub const standing = Pose {
  head: at(0.5, 0),
  shoulder: at(0, 10),
  hip: at(0, 24),
  back_arm: limb(at(-8, 17), at(-3, 23)),
  front_arm: limb(at(9, 11), at(17, 6)),
  back_leg: limb(at(-2, 36), at(-3, 48)),
  front_leg: limb(at(4, 36), at(9, 48)),
}

pub const saluting = Pose {
  ..standing,
  back_arm: limb(at(-9, 4), at(-15, -6)),
  front_arm: limb(at(9, 4), at(15, -6)),
  front_leg: limb(at(2, 36), at(2, 48)),
}

pub const hanging = Pose {
  head: at(15, 1),
  shoulder: at(12, 10),
  hip: at(8, 23),
  back_arm: limb(at(5, 6), at(0, 0)),
  front_arm: limb(at(21, 11), at(30, 6)),
  back_leg: limb(at(7, 34), at(0, 41)),
  front_leg: limb(at(16, 32), at(22, 43)),
}

pub const tucked = Pose {
  head: at(5, 8),
  shoulder: at(-3, 14),
  hip: at(-5, 27),
  back_arm: limb(at(2, 22), at(8, 25)),
  front_arm: limb(at(4, 19), at(9, 24)),
  back_leg: limb(at(7, 22), at(2, 33)),
  front_leg: limb(at(8, 20), at(5, 32)),
}

pub const reaching = Pose {
  head: at(0, 7),
  shoulder: at(-1, 16),
  hip: at(-4, 29),
  back_arm: limb(at(-9, 11), at(-15, 3)),
  front_arm: limb(at(8, 11), at(13, 1)),
  back_leg: limb(at(-13, 38), at(-25, 40)),
  front_leg: limb(at(6, 36), at(9, 48)),
}
