import browser
import unicode
import widgets/toasts
import ../rules/metres { Limits, Metres }
import ../rules/pieces { Name }

// A field for a length. It turns down whatever is outside its limits, and says why.
pub view LengthField(label: Str, length: Metres, limits: Limits, on.change: Metres) {
  fn accept(typed: Str) {
    if Metres.read(typed) is some(entered) and limits.least <= entered <= limits.most {
      on.change(entered)
    } else {
      toasts.show(
        "{label}: enter {limits.least} to {limits.most} m, in steps of 0.1 m.",
        kind: :warning,
      )
    }
  }

  <label>
    {label}
    <span class="input">
      <input
        type="number"
        step="0.1"
        aria-label={label}
        value="{length}"
        on.change={accept(value)}
      />
      <span class="muted">"m"</span>
    </span>
  </label>
}

pub view NameField(label: Str, name: Str, on.change: Name) {
  fn accept(typed: Str) {
    if Name.of(unicode.trim(typed)) is some(entered) {
      on.change(entered)
    } else {
      toasts.show("{label}: use 1 to 40 characters.", kind: :warning)
    }
  }

  <label>{label} <input value={name} on.change={accept(value)}/></label>
}

// A mouse's press finishes an entry before anything else hears it. A finger or a pen would only do
// so once it had been lifted from a tap, and by then its press may have closed the field's panel.
pub fn finish_entries_on_press(area: HTMLElement) {
  area.on_pointerdown(event => {
    // A button waits for the tap, and mustn't be moved from under the finger meanwhile.
    is_on_button = event.target?.as<Element>()?.closest("button") is not none
    if event.pointer_type != "mouse" and not is_on_button {
      if document.query_selector(".panel input:focus")?.as<HTMLElement>() is some(field) {
        field.blur()
      }
    }
  }, capture: true)
}
