// The cat's picture. It faces right, and its paws are at the origin when it's on the ground.
import browser
import ./layout { Point, origin, point }
import ./paint { Pen }

const fur = "#e58e35"
const shaded_fur = "#c9732a"
const stripe = "#a9531a"
const bib = "#fff3dc"
const pink = "#e58b86"

pub type Face = watchful | blinking | pleased | startled

// The cat is drawn around these few joints, so any two poses can be blended.
pub data Pose {
  hip: Point,
  chest: Point,
  head: Point,
  forepaw: Point,
  hind_paw: Point,
  tail: Point,
}

pub const sitting = Pose {
  hip: point(-20.0, -27.0),
  chest: point(4.0, -52.0),
  head: point(10.0, -86.0),
  forepaw: point(10.0, -3.0),
  hind_paw: point(-10.0, -3.0),
  tail: point(-76.0, -56.0),
}

pub const crouching = Pose {
  hip: point(-40.0, -40.0),
  chest: point(4.0, -25.0),
  head: point(32.0, -34.0),
  forepaw: point(18.0, -3.0),
  hind_paw: point(-34.0, -3.0),
  tail: point(-80.0, -96.0),
}

pub const flying = Pose {
  hip: point(-40.0, -42.0),
  chest: point(14.0, -46.0),
  head: point(44.0, -64.0),
  forepaw: point(62.0, -24.0),
  hind_paw: point(-84.0, -16.0),
  tail: point(-118.0, -76.0),
}

pub const balancing = Pose {
  hip: point(-20.0, -52.0),
  chest: point(16.0, -48.0),
  head: point(40.0, -66.0),
  forepaw: point(5.0, -3.0),
  hind_paw: point(-10.0, -3.0),
  tail: point(-44.0, -118.0),
}

pub fn Pose.toward(self, other: Pose, share: F64) -> Pose {
  Pose {
    hip: @hip.toward(other.hip, share),
    chest: @chest.toward(other.chest, share),
    head: @head.toward(other.head, share),
    forepaw: @forepaw.toward(other.forepaw, share),
    hind_paw: @hind_paw.toward(other.hind_paw, share),
    tail: @tail.toward(other.tail, share),
  }
}

pub fn draw(pen: Pen, pose: Pose, face: Face, time: F64) {
  draw_tail(pen, pose.hip, pose.tail.plus(9.0 * (time * 2.4).sin(), 0.0))
  legs = [(pose.chest, pose.forepaw), (pose.hip, pose.hind_paw)]
  for (joint, paw) in legs {
    draw_limb(pen, paint.ink, 15.0, joint.plus(8.0, 0.0), paw.plus(10.0, -2.0))
    draw_leg(pen, shaded_fur, joint.plus(8.0, 0.0), paw.plus(10.0, -2.0))
  }

  // Drawing everything a little larger in ink first gives the whole cat one outline.
  for (joint, paw) in legs { draw_limb(pen, paint.ink, 15.0, joint, paw) }
  draw_body(pen, paint.ink, pose, 2.0)
  draw_body(pen, fur, pose, 0.0)
  for (joint, paw) in legs { draw_leg(pen, fur, joint, paw) }
  draw_markings(pen, pose)
  paint.enter(pen, pose.head.plus(0.0, (time * 1.7).sin()), angle: 0.06 * (time * 0.8).sin())
  draw_head(pen, face)
  pen.restore()
}

fn draw_limb(pen: Pen, color: Str, thickness: F64, from: Point, to: Point) {
  paint.stroke(pen, color, thickness, "M{from.x} {from.y}L{to.x} {to.y}")
}

fn draw_leg(pen: Pen, color: Str, joint: Point, paw: Point) {
  draw_limb(pen, color, 11.0, joint, paw)
  paint.oval(pen, paint.ink, paw.plus(1.5, 1.0), 9.0, 7.0)
}

fn draw_tail(pen: Pen, hip: Point, tip: Point) {
  path =
    "M{hip.x} {hip.y}C{hip.x - 70.0} {hip.y + 22.0} {tip.x + 18.0} {tip.y + 22.0} {tip.x} {tip.y}"
  paint.stroke(pen, paint.ink, 14.0, path)
  paint.stroke(pen, fur, 10.0, path)
  pen.save()
  pen.line_cap = :butt
  pen.set_line_dash([5.0, 9.0])
  paint.stroke(pen, stripe, 10.0, path)
  pen.restore()
}

fn draw_body(pen: Pen, color: Str, pose: Pose, margin: F64) {
  for i in 0..=10 {
    share = F64(i) / 10.0
    paint.dot(pen, color, pose.hip.toward(pose.chest, share), girth(share) + margin)
  }
}

// The body's radius, at this share of the way from the hip to the chest.
fn girth(share: F64) -> F64 { 27.0 - 6.0 * share }

fn draw_markings(pen: Pen, pose: Pose) {
  slope = (pose.chest.y - pose.hip.y).atan2(pose.chest.x - pose.hip.x)
  for (share, lean) in [(0.0, -1.0), (0.0, -0.45), (0.1, 0.0), (0.45, 0.0), (0.8, 0.0)] {
    paint.enter(pen, pose.hip.toward(pose.chest, share), angle: slope + lean)
    paint.fill(pen, stripe, "M-3.5 {0.3 - girth(share)}h7q0 10 -4 18q0 -10 -3 -18")
    pen.restore()
  }

  paint.oval(pen, bib, pose.chest.plus(8.0, -1.0), 11.0, 15.0)
}

fn draw_head(pen: Pen, face: Face) {
  skull = "M-11 -21Q0 -24 11 -21Q18 -33 26 -36Q30 -22 27 -9Q33 3 29 11Q21 23 0 23Q-21 23 -29 11"
    + "Q-33 3 -27 -9Q-30 -22 -26 -36Q-18 -33 -11 -21"
  paint.stroke(pen, paint.ink, 4.0, skull)
  paint.fill(pen, fur, skull)
  paint.oval(pen, bib, point(0.0, 13.0), 15.0, 9.5)
  paint.stroke(pen, stripe, 2.6, "M0 -20V-10M-7 -19L-6 -13M7 -19L6 -13")
  for side in [-1.0, 1.0] {
    pen.save()
    pen.scale(side, 1)
    paint.fill(pen, pink, "M16 -20Q20 -27 24 -29Q25 -22 24 -15Z")
    paint.stroke(pen, paint.ink, 1.3, "M0 9Q1 17 8 13")
    paint.stroke(pen, paint.ink, 0.8, "M17 9Q30 4 44 6M17 12Q30 11 43 16")
    draw_eye(pen, face)
    pen.restore()
  }

  paint.fill(pen, pink, "M-4 6Q0 4 4 6Q2 10 0 10.5Q-2 10 -4 6")
}

fn draw_eye(pen: Pen, face: Face) {
  paint.enter(pen, point(13.0, -2.0))
  match face {
    :blinking => paint.stroke(pen, paint.ink, 2.0, "M-6 0Q0 4 6 -1")
    :pleased => paint.stroke(pen, paint.ink, 2.2, "M-6 2Q0 -6 6 2")
    :watchful | :startled => {
      opening = if face == :startled { 8.0 } else { 5.6 }
      paint.oval(pen, paint.ink, origin, 8.0, opening + 1.3, angle: -0.2)
      paint.oval(pen, "#c3d86a", origin, 6.6, opening, angle: -0.2)
      paint.oval(pen, paint.ink, origin, if face == :startled { 5.0 } else { 2.6 }, opening - 0.8)
      paint.dot(pen, "white", point(-1.6, -2.2), 1.4)
    }
  }

  pen.restore()
}
