import icons { Icon }

// A whole number from 1 to `most`, to type or to nudge.
pub view Stepper(label: Str, number: Int, most: Int, on.set: Int) {
  <div class="stepper">
    <button
      class="ghost icon small"
      aria-label="{label}: one less"
      disabled={number <= 1}
      on.click={on.set(number - 1)}
    >
      <Icon name={icons.minus}/>
    </button>
    <input inputmode="numeric" aria-label={label} value={number} on.change={on.set(value)}/>
    <button
      class="ghost icon small"
      aria-label="{label}: one more"
      disabled={number >= most}
      on.click={on.set(number + 1)}
    >
      <Icon name={icons.plus}/>
    </button>
  </div>
}
