// Fields that several parts of the page use. Each reports a value once it's complete, and goes
// back to what it showed if that value isn't taken.
import unicode

pub view NameField(name: Str, on.rename: Text, ...input) {
  <input
    maxlength="40"
    autocomplete="off"
    value={name}
    on.change={if not unicode.trim(value).is_empty() { on.rename(unicode.trim(value)) }}
    ...
  />
}

// `is_taken` marks a choice that's in use somewhere else.
pub data Choice { label: Text, is_taken: Bool }

// A list to choose from, with the free choices first. It reports a position, or none for `nothing`.
pub view Picker(label: Str, choices: [Choice], chosen: Int?, nothing: Str, on.pick: Int?) {
  <select aria-label={label} class.loose={chosen is none} value={chosen} on.change={on.pick(value)}>
    <option value="">{nothing}</option>
    for at, choice in choices key at {
      if not choice.is_taken { <option value="{at}">{choice.label}</option> }
    }
    <optgroup label="Already wired">
      for at, choice in choices key at {
        if choice.is_taken { <option value="{at}">{choice.label}</option> }
      }
    </optgroup>
  </select>
}
