// A row of round radio buttons, under a legend that names the one that's chosen.
pub view Swatches(legend: Str, chosen: Str, children: view()) {
  <fieldset>
    <legend>"{legend} " <span>{chosen}</span></legend>
    <div>children()</div>
  </fieldset>
}

// The color fills `percent` of the button's width.
pub view Swatch(
  group: Literal,
  label: Str,
  color: Literal,
  is_chosen: Bool,
  percent: F64 = 100.0,
  on.choose,
) {
  <input
    type="radio"
    name={group}
    aria-label="{label} {group}"
    data-tip={label}
    style.color={color}
    style.--fill="{percent}%"
    checked={is_chosen}
    on.change={on.choose()}
  />
}
