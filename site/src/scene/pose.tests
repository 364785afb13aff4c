import ../rules/helpers { at }
import ../rules/sight { Side }
import ../rules/visit { Pick, Stage }

fn pose(side: Side, stage: Stage, ticks: F64) -> Pose {
  visit = Visit { shopper: :regular, display: 0, side, whim: 0, stage }
  Pose { visit, ticks, camera: Camera { origin: Point {}, scale: 1.0 }, width: 5 }
}

test "a hand closes in from its own side, and then the orange goes from the hole to the basket" {
  side = each(Side.all)
  pick = Pick { place: at(0, 4, 4).place, orange: 0 }

  // The front corner is straight below the origin.
  (early, late) = (pose(side, :hovering(pick), 0.0), pose(side, :hovering(pick), 17.0))
  expect (early.reach().x < 0.0) == (side == :left) and (early.feet().x < 0.0) == (side == :left)
  expect late.reach().x.abs() < early.reach().x.abs() and late.prize() is none

  expect pose(side, :gripping(pick), 0.0).prize() == early.target()
  bagged = pose(side, :bagging(pick), 6.0)
  expect ((bagged.prize() else Point {}) - bagged.basket()).length() < 1.0
}
