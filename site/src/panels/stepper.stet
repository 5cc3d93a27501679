import ../rules/stock { Count }

// A whole number from 0 to `most`. One that's typed outside that range is brought into it.
pub view Stepper(label: Str, count: Count, most: Count, on.set: Count) {
  <span class="stepper">
    <button aria-label="{label}: fewer" disabled={count == 0} on.click={on.set(max(count - 1, 0))}>
      "−"
    </button>
    <input
      aria-label={label}
      inputmode="numeric"
      value={Int(count)}
      on.change={on.set(value.clamp(0, most))}
    />
    <button
      aria-label="{label}: more"
      disabled={count >= most}
      on.click={on.set(min(count + 1, most))}
    >
      "+"
    </button>
  </span>
}
