// What can be done with the plan as a whole.
import browser
import icons { Icon }
import widgets/dialog
import ../calendar_file
import ../state

pub view Toolbar() {
  <div class="toolbar row end">
    <button class="ghost" on.click={start_over()}>
      <Icon name={icons.rotate_ccw}/>"Start over"
    </button>
    <button
      disabled={state.is_out_of_date or not state.plan.has_leave()}
      on.click={download_calendar()}
    >
      <Icon name={icons.calendar_plus}/>"Add to calendar"
    </button>
  </div>
}

action start_over() {
  skip if running

  detail = "Your answers, the birth date and your ticks will be erased from this browser."
  if await dialog.confirm("Start over?", detail: detail, accept: "Erase", is_destructive: true) {
    state.start_over()
  }
}

fn download_calendar() {
  text = calendar_file.write(state.plan, state.open_deadlines, Clock.now())
  Files.download(File([text], "parental-leave.ics", type: "text/calendar"))
}
