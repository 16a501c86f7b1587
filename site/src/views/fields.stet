// The parts that the measurement forms are made of.
import fields { Fields }
import widgets/toasts

data Entry<T> { amount: T }
Entry<T: Fields> is Fields

// T is a whole number with limits, and a sentence that gives them. A field of that type would only
// say "This isn't valid", so this one takes any whole number and then reads it as a T.
pub view Measure<T: Fields + Shown + Copy + Owned>(
  label: Str,
  amount: T,
  on.change: T,
  unit: Str = "mm",
) {
  fn enter(number: Int) {
    var typed = Map<Text, Text>()
    typed["amount"] = "{number}"
    if fields.read<Entry<T>>(typed) is some(entry) { return on.change(entry.amount) }
    for field in fields.inspect<Entry<T>>(typed) {
      if field.problem is some(problem) { toasts.show("{label}: {problem}", kind: :warning) }
    }
  }

  shown = "{amount}".to_int() else panic("a measurement is a whole number")

  <label>
    {label}
    <span class="input">
      <input aria-label={label} autocomplete="off" value={shown} on.change={enter(value)}/>
      <span class="muted">{unit}</span>
    </span>
  </label>
}

// Only one section is open at a time.
pub view Section(title: Str, hint: Str, children: view(), is_open: Bool = false) {
  <details name="measurements" open={is_open}>
    <summary>{title}</summary>
    <div class="fields">
      <small class="muted">{hint}</small>
      children()
    </div>
  </details>
}

pub view Group(title: Str, children: view()) {
  <fieldset class="fields">
    <legend>{title}</legend>
    children()
  </fieldset>
}
