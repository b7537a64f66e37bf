// Which layers of the drawing are shown, and how boldly.

pub table Layer | label: Str {
  guided        | "Guided"
  free          | "Free"
  copies        | "Copies"
  forces        | "Forces"
  star          | "Whole star"
}

var shown = Set.of([Layer.guided, :free, :copies])

// The board's lettering and chalk lines grow on a small screen, where the board itself shrinks.
pub var lettering = lettering_for_screen()

fn lettering_for_screen() -> F64 {
  if Window.matches_media("(width < 40rem)") { 1.7 } else { 1.0 }
}

task follow_screen {
  loop {
    await Window.wait_for(["resize"])
    @lettering = lettering_for_screen()
  }
}

pub fn shows(layer: Layer) -> Bool { @shown.has(layer) }

pub fn set(layer: Layer, is_shown: Bool) {
  if is_shown { @shown.add(layer) } else { @shown.swap_remove(layer) }
}
