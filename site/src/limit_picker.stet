// The controls on Propose: the kind of limit, and a field and a slider for its figure.
import ../../share/limits { Bound, Limit }
import ../../share/measurements { Amount, Measure }
import ../../share/rulebook { Rulebook }
import ../../src/boats { ShownBoat }
import ./chart

// `on.choose` is given the limit as it would be with another measurement or bound.
pub view LimitPicker(limit: Limit, edit amount: Amount?, on.choose: Limit) {
  <div class="row limit-picker">
    <KindPicker limit={limit} on.choose={on.choose(value)}/>
    <label class="input amount">
      <FigureInput
        aria-label="Limit"
        inputmode="numeric"
        value={edit @amount}
        required
        aria-invalid={@amount is none}
        aria-describedby={if @amount is none { "bad-figure" }}
      />
      <span>{limit.measure.unit}</span>
    </label>
    if @amount is none {
      <small id="bad-figure" class="field-error" role="alert">
        "Enter a whole number from 1 to 99,999."
      </small>
    }
  </div>
}

view KindPicker(limit: Limit, on.choose: Limit) {
  <div class="segmented" role="group" aria-label="Kind of limit">
    for bound in Bound.all {
      <button
        type="button"
        aria-pressed={bound == limit.bound}
        on.click={on.choose(Limit { ..limit, bound })}
      >
        {bound.title}
      </button>
    }
  </div>
  <div class="segmented" role="group" aria-label="Measurement">
    for measure in Measure.all {
      <button
        type="button"
        aria-pressed={measure == limit.measure}
        on.click={on.choose(Limit { ..limit, measure })}
      >
        {measure.title}
      </button>
    }
  </div>
}

// Someone who presses Enter here is trying a figure, so it mustn't send the form. This doesn't use
// `on.keydown.enter`, which misses it while Shift is held.
view FigureInput(...input) {
  <input on.keydown={if event.key == "Enter" { event.prevent_default() }} .../>
}

// It runs along the chart's axis, so its thumb sits under the limit's line.
pub view LimitSlider(boats: List<ShownBoat>, book: Rulebook, limit: Limit, on.slide: Amount) {
  live axis = chart.axis_of(boats, book, limit)

  <FigureInput
    class="limit-slider"
    type="range"
    aria-label="Slide the limit"
    min={@axis.low}
    max={@axis.high}
    step={max(@axis.step / 20, 1)}
    value={Int(limit.amount)}
    on.input={if Amount.of(value) is some(amount) { on.slide(amount) }}
  />
}
