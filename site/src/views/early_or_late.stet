// Several birth dates side by side.
import extra/data_table { column }
import ../rules/answers { Shift }
import ../rules/moved_birth { Scenario, scenario }
import ../state
import ../words

const shifts: List<Shift> = [-56, -42, -28, -14, -7, 0, 7, 14]

pub view EarlyOrLate() {
  live columns = [
    column("shift", "Born"),
    column("back_at_work", "Back at work"),
    column("days_off", "Time off"),
    column("pay_lost", "Pay given up", numeric: true),
    column("eligibility", "Eligibility", sortable: false, has_data: false),
  ]
  live scenarios = shifts.map(shift => scenario(state.expected, shift))
  live table = data_table.table(@scenarios, row => "{row.shift}", @columns)

  <p class="lead">
    "Each date gets a new plan, with its eligibility tested again. Choose one to see it in full."
  </p>
  <data_table.Table table={@table} label="Plans for other birth dates" class="in-pane">
    view cell(row, field) { <ScenarioCell row={row} field={field}/> }
  </data_table.Table>
  <ul class="cutoffs">
    for cutoff in state.cutoffs { <li>{words.cutoff(cutoff, state.accepted_answers)}</li> }
  </ul>
}

view ScenarioCell(row: Scenario, field: Str) {
  match field {
    "shift" => <div class="born">
      <button
        class="link"
        class.chosen={row.shift == state.accepted_shift}
        aria-current={row.shift == state.accepted_shift}
        on.click={show(row.shift)}
      >
        {words.shift(row.shift)}
      </button>
      if row.is_missed {
        <span class="badge warning missed">
          "Misses your {words.limit(state.accepted_answers)}"
        </span>
      }
    </div>
    "back_at_work" => "{words.short_date(row.back_at_work, state.accepted_answers)}"
    "days_off" => "{words.length(row.days_off, state.accepted_answers.workweek)}"
    "pay_lost" => "{words.dollars(row.pay_lost)}"
    else => <div class="kind-tags">
      for kind in row.lost { <span class="badge danger">"Loses {words.kind(kind)}"</span> }
      for kind in row.gained {
        <span class="badge success">"Gains {words.kind(kind)}"</span>
      }
      if row.does_prenatal_run_out {
        <span class="badge warning">"Prenatal leave runs out"</span>
      } else if row.lost.is_empty() and row.gained.is_empty() {
        <span class="muted">"No change"</span>
      }
    </div>
  }
}

fn show(shift: Shift) {
  state.move_birth(shift)
  Window.scroll_to("plan")
}
