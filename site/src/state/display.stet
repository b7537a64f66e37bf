// Which layers of the drawing are shown.

pub table Layer | label: Str {
  guided        | "Guided"
  free          | "Free"
  copies        | "Copies"
  forces        | "Forces"
  star          | "Whole star"
}

var shown = Set.of([Layer.guided, :free, :copies])

pub fn shows(layer: Layer) -> Bool { @shown.has(layer) }

pub fn set(layer: Layer, is_shown: Bool) {
  if is_shown { @shown.add(layer) } else { @shown.swap_remove(layer) }
}
