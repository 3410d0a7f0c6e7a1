// A field for a number. It keeps whatever is typed, and says so if that can't be used.
pub view NumberField(
  label: Str,
  unit: Str,
  typed: Text,
  problem: Text? = none,
  full_label: Text? = none,
  hint: Str = "",
  on.enter: Text,
) {
  <label>
    {label}
    <span class="input">
      <input
        inputmode="decimal"
        autocomplete="off"
        aria-label={full_label else label}
        aria-invalid={problem is not none}
        placeholder={hint}
        value={typed}
        on.input={on.enter(value)}
      />
      <span>{unit}</span>
    </span>
    if problem is some(advice) { <small class="danger" role="alert">{advice}</small> }
  </label>
}
