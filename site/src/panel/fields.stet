// Fields that several parts of the page use. Each reports a value once it's complete, and goes
// back to what it showed if that value isn't taken.
import browser
import unicode
import widgets/toasts
import ../rules/settings { TimeOfDay }
import ../words

// A field only reports its text when it's left, and says nothing if it's taken away first.
pub fn finish_typing() {
  if document.active_element is some(field) { field.blur() }
}

pub view NameField(name: Str, on.rename: Text, ...input) {
  <input
    autocomplete="off"
    value={name}
    on.change={if not unicode.trim(value).is_empty() { on.rename(unicode.trim(value)) }}
    ...
  />
}

// `is_taken` marks a choice that's in use somewhere else.
pub data Choice { label: Text, is_taken: Bool }

// A list to choose from, with the free choices first. It reports a position, or none for `nothing`.
pub view Picker(label: Str, choices: [Choice], chosen: Int?, nothing: Str, on.pick: Int?) {
  <select aria-label={label} class.loose={chosen is none} value={chosen} on.change={on.pick(value)}>
    <option value="">{nothing}</option>
    for at, choice in choices key at {
      if not choice.is_taken { <option value="{at}">{choice.label}</option> }
    }
    <optgroup label="Already wired">
      for at, choice in choices key at {
        if choice.is_taken { <option value="{at}">{choice.label}</option> }
      }
    </optgroup>
  </select>
}

// The browser's own time field reports every half-typed time, and those would be refused for
// running backward. This one waits until it's left. It reports none if it was emptied.
pub view TimeField(time: TimeOfDay?, on.set: TimeOfDay?, ...input) {
  live shown = if time is some(minute) { words.clock(minute) } else { "" }

  fn enter(text: Str) {
    if text.is_blank() { return on.set(none) }
    minute = read_time(text) else return toasts.show("Write a time as 9:30 or 1415.", kind: :error)
    on.set(minute)
  }

  <input
    inputmode="decimal"
    autocomplete="off"
    placeholder="hh:mm"
    value={@shown}
    on.change={enter(value)}
    ...
  />
}

// Reads "9:30", the Danish "9.30", "930" or just "9".
fn read_time(text: Str) -> TimeOfDay? {
  spelled = text.trim().replace(".", ":").replace(",", ":")
  (hours, minutes) = match spelled.split(':').list() {
    [digits] if digits.size <= 2 => (try digits.parse_digits(10), 0)
    [digits] if digits.size <= 4 => {
      number = try digits.parse_digits(10)
      (number / 100, number % 100)
    }
    [hour, minute] if minute.size == 2 => (try hour.parse_digits(10), try minute.parse_digits(10))
    else => return none
  }

  if hours < 24 and minutes < 60 { hours * 60 + minutes } else { none }
}

expect read_time(each("9:30", "09.30", " 930", "0930")) == 570 and read_time("14") == 840
expect read_time(each("24:00", "9:60", "9:3", "-1", "noon", "1:2:3", ":30", "12345")) is none
