// Plan My Parental Leave: a few questions on one side, and the plan that they lead to on the other.
import icons { Icon }
import ./rules/policy { employer }
import ./state
import ./views/overview { Overview }
import ./views/sequence { Sequence }

view Page() {
  <div class="page">
    <header class="masthead">
      <span class="logo"><Icon name={icons.baby}/></span>
      <hgroup>
        <h1>"Plan My Parental Leave"</h1>
        <p>"Six kinds of leave from the {employer} handbook, fitted around your due date."</p>
      </hgroup>
    </header>
    <main class="results">
      <Overview plan={state.plan}/>
      <section class="sheet"><Sequence plan={state.plan}/></section>
    </main>
    <footer class="small-print">
      "{employer} and its policy are made up, so this isn't advice about a real job. Pay is before tax."
    </footer>
  </div>
}
