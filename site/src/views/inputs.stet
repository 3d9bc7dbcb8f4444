import browser
import unicode
import widgets/toasts
import ../rules/metres { Limits, Metres, to_float }
import ../rules/pieces { Name }

fn read_length(typed: Str) -> Metres? { Metres.read(unicode.trim(typed).replace(",", ".")) }

// A field for a length. It turns down whatever is outside its limits, and says why. It's a text
// field, since a number field drops the keys that it doesn't expect, and so reads 5,5 as 55.
pub view LengthField(label: Str, length: Metres, limits: Limits, on.change: Metres) {
  fn accept(wanted: Metres?) {
    if wanted is some(entered) and limits.least <= entered <= limits.most {
      on.change(entered)
    } else {
      toasts.show(
        "{label}: enter {limits.least} to {limits.most} m, in steps of 0.1 m.",
        kind: :warning,
      )
    }
  }

  fn step(event: KeyEvent, typed: Str) {
    if event.ctrl or event.alt or event.meta { return }
    amount: Metres = match event.key {
      "ArrowUp" => 0.1
      "ArrowDown" => -0.1
      else => return
    }

    event.prevent_default()
    if typed != "{length}" { take_back_typing("{length}") }
    accept(read_length(typed)?.checked_add(amount))
  }

  <label>
    {label}
    <span class="input">
      <input
        inputmode="decimal"
        autocomplete="off"
        role="spinbutton"
        aria-label={label}
        aria-valuenow={to_float(length)}
        value="{length}"
        on.change={accept(read_length(value))}
        on.keydown={step(event, value)}
      />
      <span class="muted">"m"</span>
    </span>
  </label>
}

fn focused_field() -> HTMLInputElement? { document.active_element?.as<HTMLInputElement>() }

// Until a field is left, the browser remembers what it held before the typing began. It would see
// no change if that were entered again after a step, and the entry would be lost.
fn take_back_typing(held: Str) {
  field = focused_field() else return
  field.value = held
  field.blur()
  field.focus()
}

pub view NameField(label: Str, name: Str, on.change: Name) {
  fn accept(typed: Str) {
    if Name.of(unicode.trim(typed)) is some(entered) {
      on.change(entered)
    } else {
      toasts.show("{label}: use 1 to 40 characters.", kind: :warning)
    }
  }

  <label>{label} <input value={name} on.change={accept(value)}/></label>
}

// A mouse's press finishes an entry before anything else hears it. A finger or a pen would only do
// so once it had been lifted from a tap, and by then its press may have closed the field's panel.
pub fn finish_entries_on_press(area: HTMLElement) {
  area.on_pointerdown(event => {
    // A button waits for the tap, and mustn't be moved from under the finger meanwhile.
    is_on_button = event.target?.as<Element>()?.closest("button") is not none
    if event.pointer_type == "mouse" or is_on_button { return }
    if focused_field() is some(field) and field.type == "text" { field.blur() }
  }, capture: true)
}
