import vectors { vec2 }
import ./ideal
import ./scene { Ladder }

test "a rung wins over the surface behind it, and the selected ladder over its twin" {
  twin = (Side.left, ideal.pose_at(Ladder {}, 600))
  preferred = each(0, 1)
  expect target_at(vec2(2000.0, 0.0), [twin, twin], preferred, 260.0) == :rung(preferred, 0)
  expect target_at(vec2(2600.0, 0.0), [twin], 0, 260.0) == :surface(:floor)
  expect target_at(vec2(0.0, -1000.0), [twin], 0, 260.0) == :surface(:left_wall)
  expect target_at(vec2(4000.0, -2000.0), [twin], 0, 260.0) is none
}
