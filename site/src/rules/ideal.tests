fn is_at(point: Point, x: F64, y: F64) -> Bool { (point - vec2(x, y)).length() < 1e-9 }

test "a four meter ladder at 30 degrees reaches two meters up the wall" {
  pose = pose_at(Ladder {}, 300)
  expect is_at(pose.top, 0.0, 2.0) and is_at(pose.foot, 12.0.sqrt(), 0.0)
  expect is_at(pose.at(2), 0.8 * 12.0.sqrt(), 0.4) and is_at(pose.at(9), 0.1 * 12.0.sqrt(), 1.8)
}

test "a ladder bent square at 45 degrees has an upright half and a level half" {
  expect is_at(pose_at(Ladder { is_hinged: true, bend: 90 }, 450).knee, 2.0, 2.0)
}

test "a guided ladder keeps its length, and stays in the room" (ladder: Ladder) {
  pose = pose_at(ladder, ladder.lean)
  expect (pose.knee - pose.foot).length().is_near(ladder.meters() / 2.0, 1e-9)
  expect (pose.top - pose.knee).length().is_near(ladder.meters() / 2.0, 1e-9)
  expect pose.foot.y == 0.0 and pose.top.x == 0.0 and pose.knee.x > -1e-9 and pose.knee.y > -1e-9
}

test "the ends draw lines, the middle draws a circle, and the other rungs draw ellipses" {
  expect curve_of(Ladder {}, each(0, 10)) == :line
  expect curve_of(Ladder {}, 5) == :circle(2.0)
  expect curve_of(Ladder {}, 8) is :ellipse(major, minor) and is_at(vec2(major, minor), 3.2, 0.8)
  expect curve_of(Ladder { is_hinged: true, bend: 90 }, 5) == :line
}

test "a chalk stays between the half axes of its ellipse" (ladder: Ladder, rung: Rung) {
  :ellipse(major, minor) = curve_of(ladder, rung) else return
  expect minor - 1e-9 <= pose_at(ladder, ladder.lean).at(rung).length() <= major + 1e-9
}

test "a plain ladder touches its astroid" (lean: Lean) {
  (pose, touch) = (pose_at(Ladder {}, lean), astroid_at(Ladder {}, lean))
  expect distance_to_segment(touch, pose.foot, pose.top) < 1e-9
  expect (touch.x.cbrt().powi(2) + touch.y.cbrt().powi(2)).is_near(16.0.cbrt(), 1e-9)
}

test "a pull finds the nearest lean, and stops at the floor and the wall" {
  expect nearest_lean(Ladder {}, 0, vec2(2.0, 0.7)) == 600
  expect nearest_lean(Ladder {}, 10, vec2(1.0, 2.0)) == 300
  expect nearest_lean(Ladder {}, 0, vec2(9.0, 0.0)) == 0
  expect nearest_lean(Ladder {}, 0, vec2(-1.0, 0.0)) == 900
}

test "distance is measured to the nearest part of the curve" {
  expect distance_from_curve(Ladder {}, 5, vec2(3.0, 4.0)).is_near(3.0, 1e-3)
  expect distance_from_curve(Ladder {}, 0, vec2(5.5, 0.0)).is_near(1.5, 1e-3)
}

expect samples(Sweep { low: 295, high: 321 }) == [295, 300, 310, 320, 321]
