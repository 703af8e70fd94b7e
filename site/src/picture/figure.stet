// Turns a pose into flat shapes. A wrestler is a few parts, each made of thick lines with round
// ends, and the parts of both men are drawn from the furthest to the nearest.
import ../rules/bout { Side }
import ../rules/feet { Hand }
import ../rules/wrestler { Poise, Wrestler }
import ./pose { Limb, Torso }
import ./space { Point, floor_squash, path_through, toward_camera, up }

const head_radius = 17.5

// About how much of the picture a man takes up, with his arms and feet.
const man_width = 95.0
const man_height = 140.0

pub data Flesh { path: Text, width: F64 }

// Each of these is a class in wrestlers.css.
pub type Paint = belt | bare | cord | hair | topknot | feature | knot | streak

pub data Detail { path: Text, paint: Paint }

pub data Part { side: Side, nearness: F64, flesh: List<Flesh> = [], details: List<Detail> = [] }

// `thrust` is how far east's arms have shot out.
pub fn parts_of(east: Wrestler, west: Wrestler, poises: (Poise, Poise), thrust: F64) -> List<Part> {
  (east_torso, west_torso) = (pose.torso_of(east), pose.torso_of(west))
  parts = body(:east, east, poises.0, east_torso, west_torso, thrust: thrust)
    + body(:west, west, poises.1, west_torso, east_torso)
  back_to_front(parts)
}

// Whether `near` stands between the camera and `far`. Two men who are more side by side than that
// may overlap at the arms, but neither hides the other.
pub fn hides(near: Wrestler, far: Wrestler) -> Bool {
  gap = Point.on_floor(near.position.minus(far.position))
  gap.x.abs() < min(gap.y * 1.7, man_width) and gap.y * floor_squash < man_height
}

// One man by himself, with nobody in reach.
pub fn parts_alone(man: Wrestler) -> List<Part> {
  torso = pose.torso_of(man)
  back_to_front(body(:east, man, man.poise(), torso, Torso { ..torso, belly: Point { y: 1000.0 } }))
}

fn back_to_front(parts: [Part]) -> List<Part> {
  parts.sorted_by(part => part.nearness.ordered_bits())
}

fn body(
  side: Side,
  man: Wrestler,
  poise: Poise,
  torso: Torso,
  other: Torso,
  thrust: F64 = 0.0,
) -> List<Part> {
  var parts: List<Part> = [
    trunk(side, torso),
    apron(side, torso),
    knot(side, torso),
    head(side, man, poise, torso),
  ]
  for hand in Hand.all {
    toes = pose.heading(man) + torso.right() * (pose.sign_of(hand) * 0.7)
    parts.push(leg(side, pose.leg_of(man, torso, hand), toes.at_height(0.0).unit(), torso))
    limb = pose.arm_of(man, torso, other, hand, thrust)
    parts.push(
      if thrust == 1.0 and not man.is_falling() {
        thrusting_arm(side, limb, torso)
      } else {
        arm(side, limb, torso)
      }
    )
  }

  parts
}

fn flesh(from: Point, to: Point, width: F64) -> Flesh {
  Flesh { path: path_through([from, to]), width }
}

fn line(points: [Point], paint: Paint) -> Detail { Detail { path: path_through(points), paint } }

fn leg(side: Side, limb: Limb, toes: Point, torso: Torso) -> Part {
  Part {
    side,
    // Only a leg that's well to the near side covers the belly.
    nearness: torso.belly.nearness() + limb.joint.y - torso.belly.y - 22.0,
    flesh: [
      flesh(limb.end - up * 2.0, limb.end + toes * 15.0 - up * 3.0, 12.0),
      flesh(limb.joint, limb.end, 15.0),
      flesh(limb.joint, limb.joint.toward(limb.end, 0.45), torso.radius * 0.6),
      flesh(limb.root, limb.joint, torso.radius * 0.7),
      flesh(limb.root, limb.root.toward(limb.joint, 0.5), torso.radius * 0.9),
    ],
  }
}

fn arm(side: Side, limb: Limb, torso: Torso) -> Part {
  Part {
    side,
    nearness: limb.root.toward(limb.joint, 0.7).nearness(),
    flesh: [
      flesh(limb.root, limb.joint, torso.radius * 0.54),
      flesh(limb.joint, limb.end, torso.radius * 0.38),
      flesh(limb.end, limb.end, 16.0),
    ],
  }
}

// His palm is open, and streaks fly from it, since his hands may have been on the other man
// already.
fn thrusting_arm(side: Side, limb: Limb, torso: Torso) -> Part {
  along = (limb.end - limb.root).unit()
  across = toward_camera.cross(along).unit()
  var part = arm(side, limb, torso)
  part.nearness = max(part.nearness, limb.end.nearness())
  part.flesh.push(flesh(limb.end, limb.end + along * 3.0 + up * 14.0, 13.0))
  part.details = [-1.5, -0.6, 0.6, 1.5].map(angle => {
    ray = along * angle.cos() + across * angle.sin()
    line([limb.end + up * 6.0 + ray * 20.0, limb.end + up * 6.0 + ray * 44.0], :streak)
  })

  part
}

fn trunk(side: Side, torso: Torso) -> Part {
  across = torso.right() * (torso.radius * 0.28)

  // The belt passes between his legs in front, and leaves only his seat bare.
  seat = (belt_axis(torso) - torso.front * 0.35).unit()
  Part {
    side,
    nearness: torso.belly.nearness(),
    flesh: [
      flesh(torso.belly, torso.belly, torso.radius * 2.0),
      flesh(torso.chest() - across, torso.chest() + across, torso.radius * 1.5),
    ],
    details: [
      cap(torso.belly, torso.radius, belt_axis(torso), 0.0, :belt),
      cap(torso.belly, torso.radius, seat, 0.65, :bare),
    ],
  }
}

// The belt sits under the belly, so it's lower in front. The camera looks down, and would lose it
// there, so its near side rides up as he turns that way.
fn belt_axis(torso: Torso) -> Point {
  (-torso.spine - torso.front * 0.2 + Point { y: 0.3 * (1.0 + torso.front.y) }).unit()
}

// The stiff cords that hang from the front of the belt.
fn apron(side: Side, torso: Torso) -> Part {
  waist = torso.belly + belt_axis(torso) * (torso.radius * 0.35)
  cords = [-0.5, -0.25, 0.0, 0.25, 0.5].map(spread => {
    outward = (torso.front + torso.right() * spread).square_to(belt_axis(torso))
    top = waist + outward * (torso.radius * 0.93)
    path_through([top, (top + outward * 6.0).at_height(max(top.z - 26.0, 0.0))])
  })

  nearness = torso.belly.nearness() + torso.front.nearness() * 20.0 - 4.0
  Part { side, nearness, details: [Detail { path: cords.join(" "), paint: :cord }] }
}

fn knot(side: Side, torso: Torso) -> Part {
  low = torso.belly - torso.front * (torso.radius * 0.9) - torso.spine * (torso.radius * 0.3)
  high = torso.belly - torso.front * (torso.radius + 2.0) + torso.spine * 9.0
  nearness = torso.belly.nearness() - torso.front.nearness() * 20.0 - 4.0
  Part { side, nearness, details: [line([low, high], :knot)] }
}

fn head(side: Side, man: Wrestler, poise: Poise, torso: Torso) -> Part {
  center = torso.head()

  // Like an actor, he keeps his chin up and cheats his face toward the audience.
  crown = (up + torso.spine * 0.3 - Point { y: 0.3 }).unit()
  face = (pose.heading(man) + Point { y: 0.95 }).square_to(crown)
  top = center + crown * (head_radius + 2.0)
  hair = [
    cap(center, head_radius + 0.8, (crown - face * 0.85).unit(), 0.12, :hair),
    line([top - face * 9.0, top - face * 4.0 + crown * 4.0, top + face * 6.0 + crown], :topknot),
  ]

  jaw = center - crown * 4.0 + face * 1.5
  Part {
    side,
    nearness: center.nearness() + 6.0,
    flesh: [flesh(center, center, head_radius * 2.0), flesh(jaw, jaw, head_radius * 1.9)],
    details: hair + [features(center, face, crown, expression(poise))],
  }
}

// The lines on the right half of a face, as (across, up) from its middle.
type Expression = List<List<(F64, F64)>>

fn expression(poise: Poise) -> Expression {
  if poise == :falling {
    return [
      [(0.2, 0.42), (0.55, 0.3)],
      [(0.38, 0.06), (0.38, -0.1)],
      [(0.0, -0.36), (0.15, -0.5), (0.15, -0.7), (0.0, -0.85)],
    ]
  }

  if poise is :depending | :reeling {
    return [
      [(0.12, 0.1), (0.62, 0.38)],
      [(0.24, -0.08), (0.56, 0.0)],
      [(0.0, -0.45), (0.32, -0.52), (0.32, -0.68), (0.0, -0.64)],
    ]
  }

  [[(0.18, 0.22), (0.6, 0.32)], [(0.28, -0.02), (0.5, -0.02)], [(0.0, -0.52), (0.2, -0.58)]]
}

fn features(center: Point, face: Point, crown: Point, lines: Expression) -> Detail {
  right = crown.cross(face)
  var paths = List<Text>()
  for mirror in [-1.0, 1.0] {
    for points in lines {
      normals =
        points.map(((across, high)) => (face + right * (across * mirror) + crown * high).unit())
      if normals.all(normal => normal.nearness() > 0.05) {
        paths.push(path_through(normals.map(normal => center + normal * head_radius)))
      }
    }
  }

  Detail { path: paths.join(" "), paint: :feature }
}

// The outline of what shows of a cap on a ball. The cap is all that's further than `start` along
// `axis`, as a share of the radius. Its outline is the near part of its rim, and then whatever part
// of the ball's edge it covers.
fn cap(center: Point, radius: F64, axis: Point, start: F64, paint: Paint) -> Detail {
  near = toward_camera.square_to(axis)
  across = axis.cross(near)
  tilt = max(near.nearness(), 0.0001)
  width = (1.0 - start * start).sqrt()
  rim_angle = (-start * axis.nearness() / (width * tilt)).clamp(-1.0, 1.0).acos()
  var outline = arc(near, across, rim_angle).map(point => axis * start + point * width)
  if start < tilt {
    outline.append(arc(axis.square_to(toward_camera), -across, (start / tilt).acos()))
  } else if axis.nearness() < 0.0 {
    return Detail { path: "", paint }
  }

  line(outline.map(point => center + point * radius), paint)
}

// Points on a circle of radius 1, from `angle` before `middle` to `angle` after it.
fn arc(middle: Point, across: Point, angle: F64) -> List<Point> {
  List.filled_by(15, i => {
    turn = angle * F64(i - 7) / 7.0
    middle * turn.cos() + across * turn.sin()
  })
}
