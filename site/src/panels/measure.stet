// Fields for whole numbers. The type of the amount says what range it may have.
import json { Json }
import widgets/toasts

// A number with a visible label.
pub view Measure<T: Json + Owned + Copy + Equal>(
  label: Str,
  amount: T,
  on.enter: T,
  unit: Str = "mm",
) {
  <label>
    {label} <Number label={label} amount={amount} unit={unit} on.enter={on.enter(value)}/>
  </label>
}

// The entry is taken when the field is left. One that won't do is turned down, with the reason.
pub view Number<T: Json + Owned + Copy + Equal>(
  label: Str,
  amount: T,
  on.enter: T,
  unit: Str = "",
  is_signed: Bool = false,
) {
  fn enter(text: Str) {
    number =
      text.trim().replace("−", "-").to_int() else return refuse(label, "Enter a whole number.")

    // Reading it as JSON tests it against the type's range, and gives the type's own message.
    on.enter(json.decode<T>("{number}") catch problem { return refuse(label, "{problem}") })
  }

  <span class="input">
    // A phone's number pad may have no minus key.
    <input
      inputmode={if is_signed { "text" } else { "numeric" }}
      aria-label={label}
      value={json.encode(amount)}
      on.change={enter(value)}
    />
    if not unit.is_empty() { <span>{unit}</span> }
  </span>
}

fn refuse(label: Str, reason: Str) {
  toasts.show("{label} wasn't changed. {reason}", kind: :error)
}
