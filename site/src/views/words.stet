// How things are named and measured on the page.
import ../rules/film
import ../rules/ideal
import ../rules/scene { Lean, Roughness, Rung, icy, rough, top_rung }

pub fn letter(index: Size) -> Str { ["A", "B", "C"][index] }

pub fn rung_name(rung: Rung) -> Text {
  if rung == 0 { "the foot" } else if rung == top_rung { "the top" } else { "rung {rung}" }
}

// `gap` goes between the number and the symbol.
pub table Unit    | symbol: Str | gap: Str | decimals: Int {
  seconds         | "s"         | " "      | 2
  meters          | "m"         | " "      | 2
  degrees         | "°"         | ""       | 1
  percent         | "%"         | ""       | 0
  meters_a_second | "m/s"       | " "      | 1
  newtons         | "N"         | " "      | 0
}

pub fn Unit.number(self, amount: F64) -> Text { amount.to_fixed(@decimals) }

pub fn Unit.with_symbol(self, amount: F64) -> Text { "{@number(amount)}{@gap}{@symbol}" }

pub fn time(frame: Size) -> Text { Unit.seconds.with_symbol(film.seconds(frame)) }

pub fn meters(length: F64) -> Text { Unit.meters.with_symbol(length) }

pub fn angle(lean: Lean) -> Text { Unit.degrees.with_symbol(ideal.degrees(lean)) }

pub fn percent(share: F64) -> Text { Unit.percent.with_symbol(share * 100.0) }

pub fn speed(meters_a_second: F64) -> Text { Unit.meters_a_second.with_symbol(meters_a_second) }

pub fn newtons(force: F64) -> Text { Unit.newtons.with_symbol(force) }

pub fn friction(roughness: Roughness) -> Text { (F64(roughness) / 100.0).to_fixed(2) }

pub fn finish(roughness: Roughness) -> Str {
  if roughness == icy { "icy" } else if roughness < rough { "smooth" } else { "rough" }
}

// Each rung has its own color of chalk, from red at the foot to violet at the top.
pub fn hue(rung: Rung) -> Int { [0, 22, 44, 70, 115, 165, 195, 225, 320, 290, 262][rung] }
