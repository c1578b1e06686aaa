# Plan My Parental Leave

A web page that asks about a job and a due date, and fits six overlapping kinds of leave into dated weeks of pay and absence. The employer, Alder & Finch, and its policy are made up. There's no server, and the answers stay in the browser.

Change the example's answers to your own, and choose whether time or pay matters more, or plan to a return date or a budget. Then drag the birth date to see what an early baby would move, and what it would lose you. The tabs under the timeline have the recommended sequence, each week's pay, the eligibility tests, the notice deadlines and the handbook. "Add to calendar" downloads the plan as an .ics file.

It's written in Stet, whose pages are experimental, and it has only been tried in Chromium. These need Node 22.15 or later, and some of the tests need Chromium.

    stet run --watch    # serves the page
    stet prove          # proves the claims
    stet test           # runs the tests, and with --scripts those in test/ too
    stet release        # writes the site to site/dist

## The policy

The brief leaves the policy open, so all of this was decided here, and the owner has let it stand.

| Leave | Length | Pay | Needs, on the day it starts |
|-|-|-|-|
| Prenatal | From 1, 2, 3 or 4 weeks before the due date until the birth, up to 5 weeks | 100% | Giving birth, and 90 days of service |
| Recovery | 6 weeks from the birth, or 8 after a cesarean | None | Giving birth |
| Disability pay | Alongside recovery, after a week's wait | 60% | Giving birth, and 90 days |
| Bonding | 8 weeks, after the birth or recovery | 80% | 180 days |
| Family | 20 weeks from the birth, alongside everything else | None | 365 days, and 3 working days a week |
| Vacation | What's been saved, up to 60 days | 100% | Nothing |

- A leave starts on the first working day that it would cover. Qualifying later doesn't count, but if vacation can reach the day that someone qualifies for bonding leave, the plan spends it on that first. "Pay" does that too, though the longer leave can cost more.
- Family leave is lost outright if it would start before 365 days of service. A job that begins after recovery leave would have started gives none.
- Vacation can top up a partly paid day, which costs a whole vacation day. "Pay" tops up the worst-paid days first, "A bit of both" only the unpaid ones, and "Time" keeps vacation until family leave has run out. All three take all the disability pay and bonding leave that they can.
- Two parents who both work here share 12 weeks of bonding leave, at most 8 each. Only the partner's bonding weeks count against the 12, and they're counted first. They're a whole number from 0 to 8, and no more than the partner's weeks in all. Left blank, as in older saves, all those weeks count, up to 8. For any other partner the field is hidden and has no effect.
- A partner's dates and the start of childcare go by all their weeks. "Sequence" gives each of their stretches in words, below your own stages. Their own eligibility and allowances aren't checked.
- Normal pay is yearly pay spread over 52 weeks of working days, rounded down to the cent and shown to the dollar. Tax and public holidays are left out.
- A deadline goes by the due date if it's before both the due date and the birth. For "Confirm your first day back", the return must also be that of the due date's plan. Any other goes by the birth, and is at least 7 days after it. "Confirm your first day back" is left out if it would be due after the return. Other notices stay, since HR still needs them.
- A tick holds only for the days that it was given for: every day of that leave, or the day of the return. For a deadline that goes by the due date, those are the days in the due date's plan. While they differ, the notice is unticked, says that its dates have changed, counts toward the next deadline and is in the calendar file. If the days come back, so does the tick, and ticking again replaces it. That holds after a reload, and in every tab.
- A tick in an older save counts as given for the plan saved with it, and for no days if that plan doesn't need the notice. If the save has no answers, its plan is the example as it stands when the save is first opened. The example moves on every Monday, and its ticks then lapse.
- The birth can be from 20 weeks before the due date in the form to 3 weeks after it. While the form has no due date, only a blank birth date is marked.
- A typed birth date stays that date until you set another or start over. If it's out of range, it's marked and the plan is dimmed, but it's never replaced. A birth that's set by the slider or a button keeps its distance from the due date, as does one in an older save.
- A new calendar file doesn't cancel an older one's events. It only outranks those with the same id, so events that have gone are left behind, and all of them are if the due date or the hire date has changed.
- A date that's shown without its year is in the due date's.
- While an answer or the birth date is missing or wrong, the last complete plan stays, dimmed and marked, and can't be downloaded. That's the plan from when the focus entered the field, so the 7 that's typed on the way to a refused 70 isn't kept.
- The form and the birth date are saved as they're typed, with any mistakes and hidden fields, and are the same in every tab. An unfinished date comes back blank.

### A return date, a budget and kept vacation

- Under "A return date", the return is the first working day on or after the date, which stays put when the birth or the due date moves. The earliest return is the first working day after recovery leave, or without that the first from the birth or a later hire date. The latest is that of "Time". Outside those, the plan is for the nearer one, and says by the headline why, and by how many working days.
- That plan is the plan of "Time", stopped at the return. So vacation first covers the days that nothing else does. The rest tops up the worst-paid days, earliest first among equals, and a day that would add nothing stays saved. The page says how many days of bonding leave are given up.
- The losses, gains and cutoffs of another birth date are the same as under "Time", even for leave that the return cuts out of the due date's plan.
- Leave that's only cut out by the return isn't called refused or lost, and needs no notice. If the date or the budget leaves no days off, the page says that it's why.
- "A budget" is whole dollars from 0 to 10,000,000. Its plan is that of the latest return whose cost, to the dollar as shown, is within it. If even the earliest costs more, that's shown, with how much it's over.
- "Vacation days to keep" is from 0 to the days saved. Blank is 0, as in older saves. All five choices plan as if that many fewer were saved, and every plan shows the days left on return. If keeping them is what loses bonding leave, the page gives the most that could be kept.
- Selecting a choice whose field is empty fills it from the plan on show. Both values are saved, and survive choosing something else. A missing or wrong one only counts while its choice is selected.
- Moving the birth plans afresh for the same date or budget, and "Early or late" marks the births for which that can't be met.

The ticket left these open, so they were decided here.

- A return date is from 1950 to 2101. That refuses a half-typed year, and holds the return of any plan, so a field that's filled from one is never wrong.
- Leave that "Time" would be refused is still "Not eligible", even if the return comes before it.
- The advice to keep fewer days is only given if following it brings some bonding leave under the selected choice. So a budget may allow fewer days than "Time" does, and a date before that leave would start gets no advice.
- Typing a date or a budget shows its length and cost, but doesn't select it. While the selected one is missing or wrong, changes to the other answers are saved, and wait until it's fixed or something else is chosen.

### When to stop work

- Prenatal leave starts on the first working day from the chosen day, under all five choices. The example stops 2 weeks before the due date.
- Its 5 weeks run out if someone stops 4 weeks before and the baby is over a week late, or 3 weeks before and it's over 2 weeks late. The working days until the birth are then worked, at normal pay. They aren't time off or pay given up, and no vacation is spent on them. The page shows them in the timeline and "Week by week", and names them under the timeline, in "Sequence" and under "Eligibility". "Early or late" marks the births that have any. The return is still the one after the birth, which the headline then calls "back for good". The days at work get no notice and no calendar event.
- If prenatal leave is refused, and a later start would give some for the birth date on show, the page says so above the tabs and under "Eligibility". It names the earliest such start and its paid days, and leaves the answer as it is. If no start would help, it adds nothing.

## Limits

- On a touch screen, a swipe that starts on the slider can move the birth, even if it was meant to scroll the page. That replaces a typed date.
- With a return date or a budget, "You qualify" under "Eligibility" may count on vacation that a later return would spend to reach bonding leave.

## The rules that it keeps

These are **proved** of every plan that the planner returns, for any answers and birth date that can be entered. An "employee" here is someone whose job has begun by the first working day from the birth. Anyone else gets no leave.

- No allowance is overdrawn, and kept vacation is never spent.
- A day under two kinds of leave uses a day of each, and no day is charged twice to one allowance. For someone who has family leave, every day off in the 20 weeks from the birth uses a day of it, whatever else covers that day.
- A day's combined pay never exceeds normal pay. Each kind adds its full benefit until normal pay is reached.
- Leave is only charged for working days on which the person is employed and qualifies for it. A refusal's reason is true of the day that it names.
- Eligibility goes by the plan's own birth date. Someone who qualifies on a leave's first working day gets exactly the working days below, and anyone else gets none. With a return date or a budget, bonding leave, family leave and vacation all stop at the return.
  - Prenatal leave runs from the chosen day until the birth, for at most 5 weeks, at full pay.
  - Recovery runs for all of its 6 or 8 weeks, and disability pay for all but the first of them.
  - Bonding leave runs for all of its weeks, in one block, from the birth or the end of recovery. That includes someone who only qualifies during recovery. An employee who qualifies later gets it from that day, if they have enough vacation to spend on every working day in between. The plan then spends it.
  - Family leave runs from the birth until the return to work, for at most 20 weeks. Under "Time" it's all 20, and under "Pay" or "A bit of both" it adds no day of its own.
- Once prenatal leave has begun, each working day until the birth is either leave or listed as a day at work, and never both. Only someone who stops 3 or 4 weeks before can have such days at work, and only after their first 5 weeks.
- Following the advice to stop work later gives exactly the paid days that it promised, under all five choices. The advice should also appear whenever a later start would help, and name the earliest one. That part is only tested, since its proof relies on the code's own test of which starts are later.
- Two parents who work here never have more than 12 weeks of bonding leave between them, or more than 8 each, going by what the answers say of the partner. Your allowance is only short of 8 weeks if the two come to 12.
- No vacation is used before the birth. Under "Pay", "A bit of both" and "Time", an employee uses all that isn't kept.
- A return date's plan is back on the first working day from that date, or on the earliest or the latest return if it's outside them.
- A budget's plan fits it, to the dollar, unless it has the earliest return. No later return fits, however the vacation is used. If any return date's plan would fit, the budget's plan fits too, and is back no sooner.
- With a return date or a budget, no other use of the vacation that isn't kept gives up less pay, for the same return and the same days of other leave. Vacation tops up the worst-paid days, earliest first among equals, and none that's already paid in full. These plans refuse just the leave that "Time" does.
- With a return date or a budget, another birth date is said to lose or gain just the leave that it would under "Time". That the cutoffs are the same too is only tested.
- A plan is flagged if it misses its return date or its budget, and only then.
- The day given for the return to work is never before the job begins. From the birth until that day, an employee has every working day off, and there's no leave after it.
- An employee who gives birth has every working day of the next six weeks off.
- The allowances, the pay rates, normal pay, the start of prenatal leave, the service that each kind needs and a couple's share of bonding leave are those in the policy above. The claims write those numbers out again, so a change of policy has to be made in both places. Working days fall on the calendar's own weekdays.
- A ticked notice is only "Done" for the days that it was ticked for: every day of its leave, or the day of the return. If its deadline is before both the due date and the birth, those are the days in the due date's plan, so a notice of leave then stays "Done" even when the birth moves the real ones. Ticking one notice changes no other.
- "Confirm your first day back" is only "Done" for the plan's own return.
- Nobody is told to confirm their first day back by a day that comes after it.

These are **proved** of whatever has been entered, including mistakes.

- The plan counts as out of date just while some field has a problem. A typed birth date has one just if it's blank, or out of range of the due date in the form.
- While no field has a problem, the planner is given the answers that are read from the form, the selected choice, and the birth date that was typed or the distance that was set.
- A birth date that's refused leaves the birth where it was in the last complete plan, even if the due date has changed.

Where the proofs stop:

- They start from what the page has saved. That this is what its fields show, that each answer is read rightly from its field, and that a problem is drawn beside its field are only tested.
- They cover calls that return. The planner is proved to end, but that it never panics is only tested, and `stet prove` assumes that six calls return: adding up a day's pay, adding up the pay that's given up, finding the first day back, making a plan and that of "Time" to compare it with, and listing the leave that's lost.
- The pay that's given up is proved to be what the days from the birth fall short of normal pay. That it agrees with the weeks and the other totals is only tested.
- They end at the list of days off that the page's figures are made from. It's proved to have each day off once, with the right kinds of leave and the right pay. Its order, the figures and what's drawn are only tested.
- A deadline's date is only partly proved. The proved part is that one which fell before both the due date and the birth stays put, unless it's for a return that has moved, and that any other goes by the birth date and is at least a week after it. Counting the days of notice is only tested, and so is that every notice which is needed gets listed.

These are **only tested**.

- Which days "Pay" and "A bit of both" top up, and that they top up any. Each day's kinds and pay are compared with a plain model of the policy, for generated parents and birth dates.
- That of the first three plans, "Pay" never gives up more and "Time" is never shorter. Nothing says that those three can't be bettered.
- Why and by how much a date or a budget is missed, the days of bonding leave that are given up, the most vacation that could be kept, and that keeping days gives the same plan as saving fewer.
- That leave which is refused or lost is always explained, that a refusal names the day on which the leave would have started, and the birth dates that lose some.
- The stages, weeks and totals, the partner's weeks, and the calendar file, which hasn't been tried in a calendar app.
- That a tick comes back with its days, keeps them through a reload and in other tabs, and gets its own plan's days if it's from an older save.
- All that the page shows and saves, including that it makes a new plan whenever the birth date moves, and marks and dims one that's out of date. That includes that a typed birth date outlasts other changes, a reload and other tabs.
- That in high contrast, the working days, the timeline's bars and pay columns, each week's days off and the gauges are filled with the system's highlight color. That's only been emulated in Chromium.

The limits on answers are **checked at run time**, both as they're typed and as they're read back from the browser.

## The code

- site/src/rules/ has no vars or views. Start with policy.stet, then ledger.stet, which has the rules for any booking, and planner.stet. returning.stet stops a plan at a date or a budget, and stopping.stet and topping_up.stet have its proofs. prenatal.stet has the days at work before a late birth, and the advice to stop later. promises.stet says what's proved of a whole plan, and model.tests has the plain model. inputs.stet turns what's been entered into what the planner is given.
- site/src/state.stet has all that the page stores, and site/src/views/ has each part of the screen with its styles and tests.
- The scripts in test/ ask Chromium about the built site's dimming, and what shows with forced colors, which a page test can't do.
- proofs/ has the proofs that took a long search, and saved/ has the layout of what's stored.

The page uses Stet's look, icons, tabs, dialog, tooltips and extra/data_table. The timeline is drawn by hand and the .ics file is written by hand, since this copy of Stet has no part for either. The sequence and the deadlines are lists and not data tables, since they're read in one order. Toasts are left out because each change shows in place.
