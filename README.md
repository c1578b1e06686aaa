# Plan My Parental Leave

This web page helps an expectant parent plan their leave. It asks about a job and a due date, and fits six overlapping kinds of leave into dated weeks of pay and absence. It also lists the notices to give, and shows what an early or a late birth would change.

The employer, Alder & Finch, and its policy are made up. There's no server, and the answers stay in the browser.

## Run it

The page is written in Stet. These commands need Node 22.15 or later, and some of the tests need Chromium.

    stet run --watch    # serves the page at the address that it prints
    stet prove          # proves the claims
    stet test           # runs the tests, and with --scripts those in test/ too
    stet release        # writes the site to site/dist

## Make a plan

The page opens on an example, a parent who works Monday to Friday for $78,000 a year, has 12 vacation days, and stops work 2 weeks before she's due. The example's dates move on every Monday, so begin by typing your own. If you've used the page before, first press "Start over" and then "Erase".

1. Set "Due date" to June 7, 2027, and "Hire date" to May 31, 2026. You have 24 weeks, 2 days off from May 24, and you're back on November 10. You're paid $20,700 while you're away, and give up $15,900.
2. Beside the slider under "If the baby arrives…", type May 28, 2027. The page warns that you lose family leave, since you're not yet a year into the job. You're now back on September 21, and give up $6,900.
3. Press "Use due date". Then choose "A budget", and type 10,000. You're back on October 13, and give up $9,900.

The tabs under the timeline have the sequence of leave, each week's pay, the eligibility tests, the deadlines, other birth dates and the handbook. "Add to calendar" downloads the plan as an .ics file.

## The rules

### Leave and pay

| Leave | Length | Pay | Needs, on the day it starts |
|-|-|-|-|
| Prenatal | From 1, 2, 3 or 4 weeks before the due date until the birth, up to 5 weeks | 100% | Giving birth, and 90 days of service |
| Recovery | 6 weeks from the birth, or 8 after a cesarean | None | Giving birth |
| Disability pay | Alongside recovery, after a week's wait | 60% | Giving birth, and 90 days |
| Bonding | 8 weeks in one block, after the birth or recovery | 80% | 180 days |
| Family | 20 weeks from the birth, alongside everything else | None | 365 days, and 3 working days a week |
| Vacation | What's been saved, up to 60 days | 100% | Nothing |

- A leave is tested and starts on the first working day that it would cover, and qualifying later doesn't count. But if vacation can reach the day that someone qualifies for bonding leave, the plan spends it on that first, even under "Pay", where the longer leave can cost more.
- Someone whose job hasn't begun by the first working day from the birth gets no leave.
- A day under two kinds of leave uses a day of each, so topping up a partly paid day costs a whole vacation day. No day pays more than normal.
- Normal pay is yearly pay spread over 52 weeks of working days, rounded down to the cent and shown to the dollar.

### The five choices

- "Pay" tops up the worst-paid days first, "A bit of both" tops up only the unpaid ones, and "Time" keeps vacation until family leave has run out. All three take all the disability pay and bonding leave that they can.
- "A return date" has you back on the first working day from that date, which is from 1950 to 2101. "A budget" is whole dollars from 0 to 10,000,000, and gives the latest return whose cost, to the dollar as shown, is within it. Both stay put when the birth or the due date moves.
- The earliest return is the first working day after recovery leave, or without that the first from the birth or a later hire date. The latest is that of "Time". If a date is outside those, or even the earliest is over the budget, the plan is for the nearest one. The page says why, and by how many working days or dollars.
- With a date or a budget, the plan is that of "Time", cut short at the return. Vacation first covers the days that nothing else does. The rest tops up the worst-paid days, earliest first among equals, and a day that would add nothing stays saved.
- Leave that's only cut out by the return isn't called refused or lost, and needs no notice. Leave that "Time" would be refused is still "Not eligible". The page says how many days of bonding leave are given up, and says so if the date or the budget leaves no days off.
- Selecting a choice whose field is empty fills it from the plan on show. Typing a date or a budget shows its length and cost, but doesn't select it. Both values survive choosing something else.

### Keeping vacation

- "Vacation days to keep" is from 0 to the days saved, and blank is 0. All five choices plan as if that many fewer were saved, and every plan shows the days left on return.
- If keeping them is what loses bonding leave, the page gives the most that could be kept. It only does so if that brings some bonding leave under the selected choice, so a budget may allow fewer days than "Time" does.

### Stopping work

- Prenatal leave runs out if someone stops 4 weeks before and the baby is over a week late, or 3 weeks before and it's over 2 weeks late. The working days until the birth are then worked, at normal pay. They aren't time off or pay given up, and get no vacation, notice or calendar event.
- The page shows those days in the timeline and "Week by week", and names them under the timeline, in "Sequence" and under "Eligibility". The headline then calls the return after the birth "back for good".
- If prenatal leave is refused, and a later start would give some for the birth date on show, the page says so above the tabs and under "Eligibility". It names the earliest such start and its paid days, and leaves the answer as it is.

### A partner

- Two parents who both work here share 12 weeks of bonding leave, at most 8 each. Only the partner's bonding weeks count against the 12, and they're counted first.
- Those weeks are a whole number from 0 to 8, and no more than the partner's weeks in all. If they're left blank, all the partner's weeks count, up to 8. For any other partner the field is hidden and has no effect.
- A partner's dates and the start of childcare go by all their weeks. "Sequence" gives each of their stretches in words, below your own stages.

### The birth date

- The birth can be from 20 weeks before the due date in the form to 3 weeks after it. While the form has no due date, only a blank birth date is marked.
- A typed birth date stays that date until you set another or start over, even if it's out of range. A birth that's set by the slider or a button keeps its distance from the due date.
- Moving the birth makes a new plan, and tests eligibility again. With a return date or a budget, the leave that it's said to lose or gain, and the birth dates that lose some, are the same as under "Time".
- "Early or late" marks the births that miss the date or the budget, and those for which prenatal leave runs out.

### Deadlines and ticks

- A deadline goes by the due date if it's before both the due date and the birth, once it's been put back to any later hire date. Any other goes by the birth, and is at least 7 days after it.
- "Confirm your first day back" always goes by the birth if that has moved the return. It's left out if it would be due after the return. Other notices stay, since HR still needs them.
- A tick holds only for the days that it was given for, which are every day of that leave or the day of the return. For a deadline that goes by the due date, those are the days in the due date's plan.
- While the days differ, the notice is unticked, says that its dates have changed, counts toward the next deadline and is in the calendar file. That happens to the example's ticks when it moves on. If the days come back, so does the tick, and ticking again replaces it.

### Entering and saving

- While an answer or the birth date is missing or wrong, the last complete plan stays, dimmed and marked, and can't be downloaded. That's the plan from when the focus entered the field, so the 7 that's typed on the way to a refused 70 isn't kept.
- A missing or wrong return date or budget only counts while its choice is selected. Changes to the other answers then wait until it's fixed or something else is chosen.
- Everything is saved as it's entered, with any mistakes, hidden fields and ticks, and is the same in every tab. An unfinished date comes back blank.
- Where an older save doesn't say, no vacation is kept, the partner's bonding weeks are blank, and the birth keeps its distance from the due date.
- A tick that was saved without its days counts as given for the plan saved with it, and for no days if that plan doesn't need the notice. If the save has no answers, its plan is the example as it stands when the save is first opened.
- A date that's shown without its year is in the due date's.

### Limits

- Tax and public holidays are left out, and a partner's own eligibility and allowances aren't checked.
- A new calendar file doesn't cancel an older one's events. It only outranks those with the same id, so events that have gone are left behind, and all of them are if the due date or the hire date has changed.
- On a touch screen, a swipe that starts on the slider can move the birth, even if it was meant to scroll the page. That replaces a typed date.
- With a return date or a budget, "You qualify" under "Eligibility" may count on vacation that a later return would spend to reach bonding leave.
- Stet's pages are experimental. This one has only been tried in Chromium, where touch and high contrast were emulated, and its calendar file hasn't been tried in a calendar app.

## What is proved

These hold of every plan that the planner returns, for any answers and birth date that can be entered. An "employee" is someone whose job has begun by the first working day from the birth, and nobody else gets any leave.

- No allowance is overdrawn, no day is charged twice to one, and kept vacation is never spent. Leave is only charged for working days on which the person is employed and qualifies for it, and a refusal's reason is true of the day that it names.
- A day under two kinds of leave uses a day of each. Each kind adds its full benefit to the day's pay, which never exceeds normal pay.
- The lengths, pay rates and service in the table, and normal pay, are as given above. The claims write those numbers out again, so a change of policy has to be made in both places. Working days fall on the calendar's own weekdays.
- Whoever qualifies for prenatal leave, recovery, disability pay or bonding leave, going by the plan's own birth date, gets exactly its working days, and anyone else gets none. That includes an employee whose vacation reaches bonding leave. A return date or a budget ends bonding leave, family leave and vacation at the return.
- For whoever qualifies, family leave covers every day off in the 20 weeks from the birth. Under "Time" it's all 20, and under "Pay" or "A bit of both" it adds no day of its own. Anyone else gets none.
- An employee who gives birth has every working day of the next six weeks off. Someone who qualifies for bonding leave at the birth gets some, unless they have the earliest return.
- No vacation is used before the birth. Under "Pay", "A bit of both" and "Time", an employee uses all that isn't kept.
- The return is never before the job begins. From the birth until then, an employee has every working day off, and there's no leave after it.
- A return date's plan is back on the first working day from it, or else on the nearest possible return. A budget's plan fits it unless it has the earliest return, and no later return fits, however the vacation is used. If any return date's plan would fit, the budget's plan fits too, and is back no sooner. A plan is flagged just if it misses its date or its budget.
- With a date or a budget, vacation tops up days in the order given above, and none that's paid in full. No other use of it gives up less pay for the same return and the same other leave. These plans refuse just the leave that "Time" does, and another birth date is said to lose or gain just the same leave.
- Once prenatal leave has begun, each working day until the birth is either leave or listed as a day at work. Only someone who stops 3 or 4 weeks before has days at work, and only after their first 5 weeks. Following the advice to stop later gives exactly the paid days that it promised.
- Two parents who work here never have more than 12 weeks of bonding leave, or more than 8 each, going by what the answers say of the partner. Your allowance is only short of 8 weeks if the two come to 12.
- A deadline that's listed goes by the due date or the birth as given above. A ticked notice is only "Done" for the days that it was ticked for, and ticking one changes no other. "Confirm your first day back" is only "Done" for the plan's own return, and is never due after it.

These hold of whatever has been entered, including mistakes.

- The plan counts as out of date just while some field has a problem. A typed birth date has one just if it's blank, or out of range of the due date in the form.
- While no field has a problem, the planner is given the answers that are read from the form, the selected choice and the birth that was set.
- A birth date that's refused leaves the birth where it was in the last complete plan, even if the due date has changed.

The proofs start from what the page has saved. They end at the list of days off that the figures are made from, which has each day off once, with the right kinds of leave and the right pay. The pay that's given up is proved to be what the days from the birth fall short of normal pay.

They only cover calls that return. The planner is proved to end, and `stet prove` assumes that seven calls return. Those add up a day's pay and the pay that's given up, find the first day back, make a plan and that of "Time", list the leave that's lost, and count a notice's days.

## What is only tested

- Tests show that the planner doesn't panic, and compare each day's kinds and pay with a plain model of the policy. That covers which days "Pay" and "A bit of both" top up, and that they top up any.
- They show that of the first three plans, "Pay" never gives up more and "Time" is never shorter. Nothing says that those three can't be bettered.
- They check why and by how much a date or a budget is missed, the days of bonding leave that are given up, the most vacation that could be kept, and that keeping days is the same as saving fewer.
- They check that leave which is refused or lost is always explained, that a refusal names the day on which the leave would have started, and which birth dates lose some.
- They check that the advice to stop later appears whenever a later start would help, and names the earliest. Its proof relies on the code's own test of which starts are later.
- They check the counting of each notice's days, and that every notice which is needed gets listed.
- They check the order of the days off, the stages, the weeks, the totals, the partner's weeks and the calendar file.
- They check all that the page reads, shows and saves. That includes reading each answer from its field, drawing a problem beside it, dimming a plan that's out of date, making a new plan when the birth moves, and keeping answers and ticks through a reload, in other tabs and from older saves.
- They check that in high contrast, the working days, the timeline, each week's days off and the gauges are filled with the system's highlight color.

The limits on answers are checked at run time, both as they're typed and as they're read back from the browser.

## The code

site/src/rules/ has the rules, with no vars or views.

- Start with policy.stet, and then ledger.stet, which has the rules for any booking. Its proofs are in charging.stet, paying.stet and topping_up.stet.
- planner.stet builds a plan, and queries.stet has the questions that are asked of one. returning.stet cuts a plan short at a date or a budget, and cutting.stet has the proofs of that.
- promises.stet and harms.stet say what's proved of a whole plan. model.tests has the plain model, which must stay apart from the planner.
- moved_birth.stet compares birth dates, and prenatal.stet has the days at work before a late birth and the advice to stop later. notices.stet and ticks.stet have the deadlines.
- drafts.stet turns a `Draft`, which is all that's been entered, into the `Accepted` answers and birth that a plan is made from. Only a type with "Draft" in its name may hold mistakes.
- saved.stet has the layout of what the browser stores, and older_saves.stet brings older ticks up to date.

The rest of site/src/ is the page.

- state.stet has all that the page knows, and editing.stet undoes an edit that ends in a mistake.
- views/ has each part of the screen with its styles and tests, and controls.stet there has what the fields share. The tests' helpers are in filling.tests, reading.tests, downloading.tests and saves.tests.

The scripts in test/ ask Chromium about the built site's dimming, and what shows with forced colors, which a page test can't do. proofs/ has the proofs that took a long search, and saved/ has Stet's record of the stored layout.

The page uses Stet's look, icons, tabs, dialog, tooltips and extra/data_table. The timeline is drawn by hand and the .ics file is written by hand, since this copy of Stet has no part for either. The sequence and the deadlines are lists and not data tables, since they're read in one order. Toasts are left out because each change shows in place.
