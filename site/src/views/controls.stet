// What the form, the choices and the birth date have in common.
import time
import ../editing
import ../state

// A mistake in a field that's inside this takes the plan back to when the focus entered the field.
pub view Editable(children: view()) {
  <div class="editable" on.focusin={editing.begin(state.accepted)} on.focusout={editing.end()}>
    children()
  </div>
}

pub view Problem(text: Text?, ...small) {
  if text is some(message) { <small class="problem" role="alert" ...>{message}</small> }
}

// A field only reports a half-typed date if it's tied to a var. So this has its own copy of `date`,
// which has to follow when a button, the slider or a choice sets another.
pub view DateInput(date: time.Date?, on.enter: time.Date?, ...input) {
  var typed = date

  task follow_date {
    restart on date

    @typed = date
  }

  <input type="date" value={edit @typed} on.input={on.enter(@typed)} .../>
}
