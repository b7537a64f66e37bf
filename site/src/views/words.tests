test "every lean is shown to its own tenth of a degree" {
  for lean in 0..=scene.upright { expect angle(lean) == "{lean / 10}.{lean % 10}°" }
}
