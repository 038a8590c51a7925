// Fields that several parts of the page use. Each reports a value once it's complete, and goes
// back to what it showed if that value isn't taken.
import browser
import unicode
import widgets/menus
import widgets/toasts
import ../rules/hall { TimeOfDay, max_courts, max_days }
import ../words

// A field only reports its text when it's left, and says nothing if it's taken away first.
pub fn finish_typing() {
  if document.active_element is some(field) { field.blur() }
}

pub view NameField(name: Str, on.rename: Text, ...input) {
  <input
    autocomplete="off"
    value={name}
    on.change={if not unicode.trim(value).is_empty() { on.rename(unicode.trim(value)) }}
    ...
  />
}

// `is_taken` marks a choice that's in use somewhere else.
pub data Choice { label: Text, is_taken: Bool = false }

// A list that reports a choice only at Enter or a click, where a <select> reports each option that
// the keys pass. It has the free choices first, and reports a position, or none for `nothing`.
pub view Picker(label: Str, choices: [Choice], chosen: Int?, nothing: Str? = none, on.pick: Int?) {
  // As in any field, Delete mustn't reach the shortcut that removes the card or cuts a wire.
  <div role="presentation" on.keydown={if event.key == "Delete" { event.stop_propagation() }}>
    <menus.Select aria-label={label} class="picker" class.loose={chosen is none}>
      view label() {
        <span>
          if chosen is some(at) { {choices[at].label} } else if nothing is some(text) { {text} }
        </span>
      }
      if nothing is some(text) {
        <Option text={text} is_chosen={chosen is none} on.pick={on.pick(none)}/>
      }
      for at, choice in choices key at {
        if choice.is_taken { continue }
        <Option text={choice.label} is_chosen={chosen == at} on.pick={on.pick(at)}/>
      }
      if choices.any(choice => choice.is_taken) {
        <div class="taken-choices" role="group" aria-label="Already wired">
          <small aria-hidden="true">"Already wired"</small>
          for at, choice in choices key at {
            if not choice.is_taken { continue }
            <Option text={choice.label} is_chosen={chosen == at} on.pick={on.pick(at)}/>
          }
        </div>
      }
    </menus.Select>
  </div>
}

// A space may be part of a name that's being typed, however slowly, so it doesn't pick.
view Option(text: Str, is_chosen: Bool, on.pick) {
  <menus.Option selected={is_chosen} on.click={on.pick()} on.keydown.space.prevent={}>
    {text}
  </menus.Option>
}

// The browser's own time field reports every half-typed time, and those would be refused for
// running backward. This one waits until it's left. It reports none if it was emptied. As a
// closing time, midnight can also be typed as 24:00, and shows so.
pub view TimeField(time: TimeOfDay?, is_closing: Bool = false, on.set: TimeOfDay?, ...input) {
  live shown: Text = match time {
    none => ""
    some(0) if is_closing => "24:00"
    some(minute) => words.clock(minute)
  }

  fn enter(text: Str) {
    if text.is_blank() { return on.set(none) }
    minute = words.read_time(text, is_closing: is_closing)
      else return toasts.show("Write a time as 9:30 or 1415.", kind: :error)
    on.set(minute)
  }

  <input
    inputmode="decimal"
    autocomplete="off"
    placeholder="hh:mm"
    value={@shown}
    on.change={enter(value)}
    ...
  />
}

// These two go in a <select>, whose value is then a Day or a Court.
pub view DayOptions() {
  for day in 0..max_days { <option value="{day}">{words.day(day)}</option> }
}

pub view CourtOptions() {
  for court in 1..=max_courts { <option value="{court}">"Court {court}"</option> }
}
