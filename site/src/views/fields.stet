// The parts that the measurement forms are made of.

// The value's type has its limits, and the browser turns down an entry that's outside them.
pub view Measure(label: Str, unit: Str = "mm", ...input) {
  <label>
    {label}
    <span class="input">
      <input aria-label={label} autocomplete="off" .../>
      <span class="muted">{unit}</span>
    </span>
  </label>
}

// Only one section is open at a time.
pub view Section(title: Str, hint: Str, children: view(), is_open: Bool = false) {
  <details name="measurements" open={is_open}>
    <summary>{title}</summary>
    <div class="fields">
      <small class="muted">{hint}</small>
      children()
    </div>
  </details>
}

pub view Group(title: Str, children: view()) {
  <fieldset class="fields">
    <legend>{title}</legend>
    children()
  </fieldset>
}
