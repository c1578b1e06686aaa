// Plan My Parental Leave: a few questions on one side, and the plan that they lead to on the other.
import icons { Icon }
import widgets/dialog
import widgets/tooltips
import ./rules/policy { employer }
import ./state
import ./views/birth_date { BirthControl, WhatChanges }
import ./views/details { Details }
import ./views/overview { Overview }
import ./views/priorities { Priorities }
import ./views/questions { Questions }
import ./views/timeline { Timeline }
import ./views/toolbar { Toolbar }

view Page() {
  <div class="page">
    <header class="masthead">
      <span class="logo"><Icon name={icons.baby}/></span>
      <hgroup>
        <h1>"Plan My Parental Leave"</h1>
        <p>"Six kinds of leave from the {employer} handbook, fitted around your due date."</p>
      </hgroup>
      <Toolbar/>
    </header>
    <Questions key={state.form_version}/>
    <main class="results" class.out-of-date={state.is_out_of_date}>
      if state.is_form_refused { <NeedsFixing/> }
      <Overview
        plan={state.plan}
        next_deadline={state.open_deadlines.first()?.day}
        today={state.today}
      />
      <Priorities key={state.form_version}/>
      // These go below the field at fault, so that it doesn't jump while it's typed in.
      if state.is_choice_refused and not state.is_form_refused { <NeedsFixing/> }
      <section class="sheet stack birth-sheet" aria-label="Timeline">
        <BirthControl key={state.form_version}/>
        if state.is_birth_refused and not (state.is_form_refused or state.is_choice_refused) {
          <NeedsFixing/>
        }
        <Timeline expected={state.expected} plan={state.plan}/>
        <WhatChanges expected={state.expected} plan={state.plan}/>
      </section>
      <Details/>
    </main>
    <footer class="small-print">
      "{employer} and its policy are made up, so this isn't advice about a real job. Pay is before tax. Your answers stay in this browser."
    </footer>
    <dialog.ConfirmDialog/>
    <tooltips.Tooltips/>
  </div>
}

view NeedsFixing() {
  <p class="alert warning needs-fixing" role="status">
    "An answer needs fixing. Until then, this is the plan for your last complete answers."
  </p>
}
