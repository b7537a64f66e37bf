// How things are named and measured on the page.
import ../rules/film
import ../rules/scene { Lean, Roughness, Rung, icy, rough, top_rung }

pub fn letter(index: Size) -> Str { ["A", "B", "C"][index] }

pub fn rung_name(rung: Rung) -> Text {
  if rung == 0 { "the foot" } else if rung == top_rung { "the top" } else { "rung {rung}" }
}

pub fn time(frame: Size) -> Text { "{film.seconds(frame).to_fixed(2)} s" }

pub fn meters(length: F64) -> Text { "{length.to_fixed(2)} m" }

pub fn angle(lean: Lean) -> Text { "{lean / 10}.{lean % 10}°" }

pub fn percent(share: F64) -> Text { "{(share * 100.0).to_fixed(0)}%" }

pub fn speed(meters_a_second: F64) -> Text { "{meters_a_second.to_fixed(1)} m/s" }

pub fn newtons(force: F64) -> Text { "{force.to_fixed(0)} N" }

pub fn friction(roughness: Roughness) -> Text { (F64(roughness) / 100.0).to_fixed(2) }

pub fn finish(roughness: Roughness) -> Str {
  if roughness == icy { "icy" } else if roughness < rough { "smooth" } else { "rough" }
}

// Each rung has its own color of chalk, from red at the foot to violet at the top.
pub fn hue(rung: Rung) -> Int { [0, 22, 44, 70, 115, 165, 195, 225, 320, 290, 262][rung] }
