// Puts the cat's picture where the cat is, in the pose that suits what it's doing.
import browser
import math { pi }
import ../rules/cat { Cat, Spot, ink_puddle }
import ./layout { Point, point }
import ./paint { Pen }
import ./prints
import ./tabby { Face, Pose }

fn ground_at(spot: Spot) -> Point { layout.center_at(spot.column, spot.line).plus(0.0, 8.0) }

pub fn draw(pen: Pen, actor: Cat, face: Face, time: F64) {
  ground = ground_at(actor.spot())
  paint.oval(pen, "rgb(60 35 15 / 0.14)", ground.plus(0.0, 3.0), 44.0, 9.0)
  paint.enter(pen, ground.plus(0.0, -70.0 * actor.height()), scale: 0.92)
  if actor.to.column < actor.from.column or actor.activity is :resting | :crouching {
    pen.scale(-1, 1)
  }

  // It points its nose up as it rises, and down as it falls.
  pen.rotate((actor.progress() - 0.5) * 1.6 * actor.height())
  tabby.draw(pen, pose_of(actor), face, time)
  pen.restore()
}

fn pose_of(actor: Cat) -> Pose {
  match actor.activity {
    :resting => tabby.sitting
    :crouching => tabby.sitting.toward(tabby.crouching, paint.spring(actor.progress() * 1.5))
    :perching => tabby.balancing.toward(tabby.crouching, 0.2 * (actor.progress() * pi).sin())
    :pouncing(_) => tabby.balancing.toward(tabby.flying, actor.height())
    :leaving => tabby.sitting.toward(tabby.flying, actor.height())
  }
}

// The scene of the accident: an overturned pot, a puddle and some guilty tracks.
pub fn draw_spilled_ink(pen: Pen) {
  paint.enter(pen, ground_at(ink_puddle))
  paint.fill(
    pen,
    "#39314f",
    "M-128 -4C-100 -20 -70 -6 -40 -13C0 -22 70 -14 62 2C90 16 30 24 -6 18C-40 28 -60 14 -84 13C-110 16 -140 8 -128 -4",
  )
  paint.stroke(pen, "rgb(255 255 255 / 0.3)", 2.0, "M-104 -3Q-84 -6 -66 -1M-36 15Q-24 17 -14 13")
  for i in 0..5 {
    track = point(-232.0 - 46.0 * F64(i), if i % 2 == 0 { 6.0 } else { -16.0 })
    paint.enter(pen, track, scale: 0.42, angle: -pi / 2.0)
    prints.draw_paw(pen, "rgb(57 49 79 / {0.55 - 0.1 * F64(i)})")
    pen.restore()
  }

  paint.enter(pen, point(-158.0, -18.0), angle: 0.15)
  pot = "M30 -14H22V-10C10 -28 -20 -28 -26 -14V14C-20 28 10 28 22 10V14H30Z"
  paint.stroke(pen, paint.ink, 4.0, pot)
  paint.fill(pen, paint.lapis, pot)
  paint.stroke(pen, paint.gold, 2.5, "M-12 -22Q-17 0 -12 22M5 -21Q0 0 5 21")
  paint.oval(pen, paint.ink, point(30.0, 0.0), 5.0, 15.0)
  paint.stroke(pen, "#39314f", 8.0, "M32 6Q38 8 42 12")
  pen.restore()
  pen.restore()
}
