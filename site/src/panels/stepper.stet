import ../choices
import ../rules/order { Field }
import ../session

// One of the fair's fields. While it holds a slip, its buttons have no number to count on from.
pub view Stepper(field: Field) {
  live label = field.label()
  live count = choices.order.count(field, session.at_home)

  fn step(by: Int) {
    if @count is some(count) { choices.enter(field, "{count + by}") }
  }

  <span class="stepper" class.slip={@count is none}>
    <button aria-label="{@label}: fewer" disabled={@count is none | some(0)} on.click={step(-1)}>
      "−"
    </button>
    <input
      aria-label={@label}
      aria-invalid={@count is none}
      inputmode="numeric"
      value={choices.order.entry(field)}
      on.input={choices.enter(field, value)}
    />
    <button
      aria-label="{@label}: more"
      disabled={@count is none or @count == field.most(session.at_home)}
      on.click={step(1)}
    >
      "+"
    </button>
  </span>
}
