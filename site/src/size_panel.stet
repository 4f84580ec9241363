// The controls for the size of the board, and for its border.
import ./board { Board }
import ./entry { Field, Refusal }
import ./lettering { capitals_height }
import ./measures { sea_radius }
import ./sizes { Border, Preset, Unit, longest_side, shortest_side }
import ./studio

pub view SizePanel() {
  <section class="size">
    <h2>"Your board"</h2>
    <div class="tiles" role="group" aria-label="Board">
      for preset in Preset.all { <PresetButton preset={preset}/> }
    </div>
    <div class="sides">
      for field in Field.all { <SideField field={field}/> }
      <div class="segmented" role="group" aria-label="Unit">
        for unit in Unit.all {
          <button aria-pressed={unit == studio.entry.unit} on.click={studio.set_unit(unit)}>
            {unit.name}
          </button>
        }
      </div>
    </div>
    <div role="status">
      if studio.refusal is some(refusal) {
        <p class="hint" id="size-note">{explain(refusal, studio.entry.unit)}</p>
      }
    </div>
    if capitals_height(studio.lines) is some(units) {
      unit = studio.entry.unit
      length = units * F64(studio.size.height) / F64(2 * studio.board.edge().half_height)
      <p class="hint" id="capitals">
        "The Name’s capitals are {unit.show(length.round().to_int_clamped())} {unit.name} tall."
      </p>
    }
    <div class="row">
      <span id="border-label">"Border"</span>
      <div class="segmented" role="group" aria-labelledby="border-label">
        for border in Border.all {
          <button aria-pressed={border == studio.border} on.click={studio.set_border(border)}>
            {border.label}
          </button>
        }
      </div>
    </div>
  </section>
}

view SideField(field: Field) {
  is_refused = studio.refusal is some(refusal) and refusal.concerns(field)

  <label>
    {field.label}
    <input
      inputmode="decimal"
      autocomplete="off"
      aria-invalid={is_refused}
      aria-describedby={if is_refused { "size-note" } else { none }}
      value={studio.entry.text(field)}
      on.input={studio.type_side(field, value)}
    />
  </label>
}

fn explain(refusal: Refusal, unit: Unit) -> Text {
  match refusal {
    :no_number(field) => "{field.label} takes digits, with up to two decimals, such as 59.5."
    :out_of_range(field) => "{field.label} must be from {unit.show(shortest_side)} to {unit.show(longest_side)} {unit.name}."
    :too_narrow => "The longer side can be at most ten times the shorter."
  }
}

view PresetButton(preset: Preset) {
  area = Board(preset.size(), :bold).area(sea_radius)

  <button aria-pressed={preset.size() == studio.size} on.click={studio.set_size(preset.size())}>
    <svg viewBox="-9500 -6000 19000 12000" aria-hidden="true">
      <rect
        x={-area.half_width}
        y={-area.half_height}
        width={2 * area.half_width}
        height={2 * area.half_height}
        rx="900"
        fill="none"
        stroke="currentColor"
        stroke-width="900"
      />
    </svg>
    {preset.label}
  </button>
}
