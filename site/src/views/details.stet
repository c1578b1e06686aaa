// The ways of looking closer at a plan, each under its own tab.
import widgets/tabs
import ../state
import ./deadlines { Deadlines }
import ./early_or_late { EarlyOrLate }
import ./eligibility { Eligibility }
import ./handbook { Handbook }
import ./sequence { Sequence }
import ./week_by_week { WeekByWeek }

table Topic     | title: Str {
  sequence      | "Sequence"
  weeks         | "Week by week"
  eligibility   | "Eligibility"
  deadlines     | "Deadlines"
  early_or_late | "Early or late"
  handbook      | "Handbook"
}

pub view Details() {
  var topic = Topic.sequence

  <section class="sheet details">
    <tabs.Tabs
      id="details"
      aria-label="Details of your plan"
      items={Topic.all}
      selected={@topic}
      on.select={@topic = value}
    >
      view label(item) { {item.title} }
    </tabs.Tabs>
    <tabs.Panel id="details">
      match @topic {
        :sequence => <Sequence plan={state.plan}/>
        :weeks => <WeekByWeek plan={state.plan}/>
        :eligibility => <Eligibility plan={state.plan}/>
        :deadlines => <Deadlines/>
        :early_or_late => <EarlyOrLate/>
        :handbook => <Handbook/>
      }
    </tabs.Panel>
  </section>
}
