// The inputs that the side panel, the controls and the tray share.

pub view Choice(is_on: Bool, on.pick, children: view(), ...button) {
  <button class="small" aria-pressed={is_on} on.click={on.pick()} ...>children()</button>
}

pub view Slider(
  label: Str,
  name: Str? = none,
  low: Int,
  high: Int,
  at: Int,
  shown: Str,
  on.slide: Int,
) {
  <div class="slider">
    <span aria-hidden="true">{label}</span>
    <input
      type="range"
      aria-label={name else label}
      aria-valuetext={shown}
      min={low}
      max={high}
      value={at}
      on.input={on.slide(value)}
    />
    <span class="number" aria-hidden="true">{shown}</span>
  </div>
}
