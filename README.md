# Plan My Parental Leave

A web page that asks about a job and a due date, and fits six overlapping kinds of leave into dated weeks of pay and absence. The employer, Alder & Finch, and its policy are made up. There's no server, and the answers stay in the browser.

Change the example's answers to your own, and choose whether time or pay matters more. Then drag the birth date to see what an early baby would move, and what it would lose you. The tabs under the timeline have the recommended sequence, each week's pay, the eligibility tests, the notice deadlines and the handbook. "Add to calendar" downloads the plan as an .ics file.

It's written in Stet, whose pages are experimental, and it has only been tried in Chromium. These need Node 22.15 or later, and some of the tests need Chromium.

    stet run --watch    # serves the page
    stet prove          # proves the claims
    stet test           # runs the tests
    stet release        # writes the site to site/dist

## The policy

The brief leaves the policy open, so all of this was decided here.

| Leave | Length | Pay | Needs, on the day it starts |
|-|-|-|-|
| Prenatal | From 1 or 2 weeks before the due date until the birth, up to 5 weeks | 100% | Giving birth, and 90 days of service |
| Recovery | 6 weeks from the birth, or 8 after a cesarean | None | Giving birth |
| Disability pay | Alongside recovery, after a week's wait | 60% | Giving birth, and 90 days |
| Bonding | 8 weeks, after the birth or recovery | 80% | 180 days |
| Family | 20 weeks from the birth, alongside everything else | None | 365 days, and 3 working days a week |
| Vacation | What's been saved, up to 60 days | 100% | Nothing |

- A leave starts on the first working day that it would cover. Qualifying later doesn't count, but if vacation can reach the day that someone qualifies for bonding leave, the plan spends it on that first.
- Vacation can top up a partly paid day, which costs a whole vacation day. "Pay" tops up the worst-paid days first, "A bit of both" only the unpaid ones, and "Time" keeps vacation until family leave has run out. All three take all the disability pay and bonding leave that they can.
- Two parents who both work here share 12 weeks of bonding leave, at most 8 each. The partner's are counted first, and the partner's own eligibility isn't tested.
- Normal pay is yearly pay spread over 52 weeks of working days, rounded down to the cent and shown to the dollar. Tax and public holidays are left out.
- A deadline before the birth goes by the due date. Any other goes by the birth, and is at least 7 days after it. A notice that's been ticked stays ticked if its date moves.
- The birth can be from 20 weeks early to 3 weeks late. It keeps its distance from the due date if that's changed.
- While an answer is missing or wrong, the last complete plan stays, dimmed and marked.

## The rules that it keeps

These are **proved**, for any answers and any birth date, of every plan that the planner returns.

- No allowance is overdrawn.
- Booking a day under a kind of leave uses one day of that allowance and none of any other, however many kinds already cover the day. So a day under two kinds uses a day of each. No day is charged twice to one allowance.
- A day's combined pay never exceeds normal pay. Each kind adds its full benefit until normal pay is reached.
- Leave is only charged for working days on which the person is employed and qualifies for it. A refusal's reason is true of the day that it names.
- Eligibility goes by the plan's own birth date. Family leave and disability pay each start on time for someone who qualifies on that day, and anyone else gets none. Someone who qualifies for bonding leave at the birth gets some.
- An employee who gives birth has every working day of the next six weeks off.

It's also proved that the rule which settles a deadline gives either the one already planned, or one at least a week after the birth. Counting back to those dates is only tested.

These are **only tested**.

- The policy's own numbers: the size of each allowance, the pay rates, normal pay, and the service that prenatal leave needs. The claims above read those from the same functions that the planner does.
- That the planner always returns, that leave is one unbroken stretch, and that disability pay, bonding leave and family leave run their full length.
- Prenatal leave's dates, and how vacation is spent. That includes that of the three plans, "Pay" never gives up more and "Time" is never shorter. Nothing says that no better plan exists.
- The stages, weeks and totals, the partner's weeks, the birth dates that lose some leave, and the calendar file, which hasn't been tried in a calendar app.
- All that the page shows and saves, including that it makes a new plan whenever the birth date moves.

## The code

- site/src/rules/ has no vars or views. Start with policy.stet, then ledger.stet, which holds most of the claims, and planner.stet.
- site/src/state.stet has all that the page stores, and site/src/views/ has each part of the screen with its styles and tests.
- proofs/ has the proofs that took a long search, and saved/ has the layout of what's stored.

The page uses Stet's look, icons, tabs, dialog, tooltips and extra/data_table. The timeline is drawn by hand and the .ics file is written by hand, since this copy of Stet has no part for either. The sequence and the deadlines are lists and not data tables, since they're read in one order. Toasts are left out because each change shows in place.
