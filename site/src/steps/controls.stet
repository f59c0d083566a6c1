// The controls that several steps use.
import icons { Icon }
import widgets/toasts
import ../figures { Figure }
import ../refusals { RangeLine }
import ../slider { Slider }
import ../words

// A number is kept as a whole count of small parts, such as centimeters, and shown in its unit.
pub table Unit | symbol: Str | parts: Int | slider_step: Int {
  meters       | "m"         | 100        | 10
  degrees      | "°"         | 1          | 1
  coordinate   | "°"         | 100        | 1
  liters       | "L"         | 1          | 5
}

fn Unit.shown(self, amount: Int) -> F64 { F64(amount) / F64(@parts) }

fn Unit.text(self, amount: Int) -> Text {
  "{@shown(amount)}{if self is :degrees | :coordinate { "" } else { " " }}{@symbol}"
}

// A slider to play with, and a box for an exact figure. `on.change` only gets the amounts that
// refusals.stet lets through.
pub view Amount(
  label: Str,
  figure: Figure,
  low: Int,
  high: Int,
  unit: Unit,
  on.change: Int,
  context: Str = "",
) {
  live name = if context.is_empty() { "{label}" } else { "{context}: {label}" }

  fn enter(typed: F64) {
    standing = figures.amount_of(figure) else return
    range = "{unit.shown(low)} to {unit.text(high)}{refusals.proviso(figure) else ""}"
    reason = "{@name} takes {range}, and is still {unit.text(standing)}."
    parts = (typed * F64(unit.parts)).round().to_int(low, high)
    if refusals.vet_typed(figure, parts, reason) is some(taken) { on.change(taken) }
  }

  fn slide_to(parts: Int) {
    if refusals.vet(figure, parts) { on.change(parts) }
  }

  amount = figures.amount_of(figure) else return

  <div class="amount">
    <span>{label}</span>
    <Slider
      aria-label="{@name}, slider"
      aria-valuetext="{unit.shown(amount)} {unit.symbol}"
      min={low}
      max={high}
      step={unit.slider_step}
      amount={amount}
      on.slide={slide_to(value.clamp(low, high))}
    />
    <span class="input">
      <input
        aria-label={@name}
        inputmode={if low < 0 { "text" } else { "decimal" }}
        value={unit.shown(amount)}
        on.change={enter(value)}
      />
      <span>{unit.symbol}</span>
    </span>
    <RangeLine figure={figure} low={unit.shown(low)} high={unit.shown(high)}/>
  </div>
}

// A row of buttons, of which one is chosen. Each is known by its position.
pub view Choice(label: Str, options: [Str], chosen: Int, on.choose: Size) {
  <div class="segmented" role="group" aria-label={label}>
    for index, option in options key index {
      <button aria-pressed={index == chosen} on.click={on.choose(index)}>{option}</button>
    }
  </div>
}

// For a list that's keyed by position. A new key replaces the button when a row goes, so the second
// half of a double click is dropped, and doesn't remove the row that moved up.
pub view RemoveButton(label: Str, rows: Int, on.remove) {
  <button key={rows} class="ghost icon end" aria-label={label} on.click={on.remove()}>
    <Icon name={icons.x}/>
  </button>
}

pub view Question(title: Str, hint: Str = "", children: view()) {
  <section class="question">
    <h3>{title}</h3>
    if not hint.is_empty() { <p class="muted">{hint}</p> }
    children()
  </section>
}

// Text in which a figure and its unit share a line.
pub view Prose(text: Str) {
  for index, phrase in words.phrases(text) key index {
    if phrase.is_figure { <span class="figure">{phrase.text}</span> } else { {phrase.text} }
  }
}

// An Undo stays on offer for a while, and mustn't overwrite an answer that's newer than it is.
pub fn refuse_undo() {
  toasts.show("You've changed that since, so it wasn't undone.")
}
