# Reviews

The five bugs below have since been fixed, and the owner has settled the other points. README.md says what holds today.

## January 8, 2027

Two bugs were found, both with the birth date's field. No fault was found in the plans themselves.

### What was tried

All of this was on the released site, in headless Chromium.

- 2,400 generated parents, against a model written apart from the project's. They covered all five choices and starts, any working week, births from 20 weeks early to 3 late, service near each limit, and the least and most pay. The totals, each day's leave, each week's pay, eligibility, both kinds of advice, deadlines, "Early or late" and the calendar file's leave all agreed.
- 950 random steps of typing, clicking and reloading. Whenever no field was marked, the headline was right for the fields on show.
- Odd numbers, half-typed and impossible dates, two tabs, "Start over", the Back button, a save cut short, full storage, six pairs of language and time zone, and a phone's width. The largest plan takes about 20 ms for a step of the slider.
- Not tried: another browser, a touch screen, or a calendar app.

### Bugs

Each case starts from the example, with due June 7, 2027 and hired May 31, 2026. Other dates are in 2027.

**1. A birth date that's typed while another answer is blank turns into a different date, which can promise leave that's been lost.**

- Input: clear "Yearly pay". Change the due date to June 14. Then type May 28 as the birth date. Type 78000 as the pay.
- Right answer: the birth is May 28, so family leave is lost, you give up $6,900 and you're back September 21. That's what the same two dates give, in the same order, if the pay is never blank. README.md has the birth move when the due date is corrected, but here the due date wasn't touched after the birth was typed.
- What it did: as the pay was typed, the birth date became June 4, with no warning. The plan has all 20 weeks of family leave, gives up $15,900 and is back November 9. It isn't dimmed, can be downloaded, and is the same after a reload.
- With due July 12 and a birth on July 5, the same steps refuse the birth: "Enter a birth date from Jan 18, 2027 to Jun 28, 2027". Typing the pay then replaces it with July 12, and you're back December 15, where December 8 is right.

**2. The page can stay on "An answer needs fixing" when every answer is right.**

- Input: choose "A budget", and clear its field. Change the due date to July 12. Type July 5 as the birth date. Type 9000 as the budget.
- Right answer: a plan for a birth on July 5, a week early, which isn't dimmed and can be downloaded. README.md only has a plan marked while an answer or the birth date is missing or wrong.
- What it did: it says "An answer needs fixing" and disables "Add to calendar", but marks no field. The birth date reads July 5, beside "On the due date", and the plan is for July 12. Choosing "Time" and changing the pay don't clear it. A reload does, and loses the July 5.

### For the owner to decide

README.md names each of these, so they aren't counted as bugs, but each could hurt a parent.

1. **Prenatal leave can run out, though the ticket says that it lasts until the baby comes.** This is README.md's open question. Stop 4 weeks before, with a birth on June 21, and you're at work from June 14 to 18, at 41 weeks pregnant. That's so even under "Time" with 60 vacation days saved. Those days get no notice and no calendar event. The due date's plan warns of an early birth above the tabs, but not of this. For someone who stops 3 weeks before, it begins with a birth 15 days late, and "Early or late" ends at 14, so that shows nothing either.
2. **"Confirm your first day back" can say "Done" for the wrong day.** As the other parent, hired March 1, tick it for a return on June 23. Set the birth to June 14. You're now back June 30, but it's still "Done", since its deadline of June 9 came before the birth. Nothing says to tell HR the new day.
3. **A second calendar file leaves the first one's events standing.** Download the example, set the birth to May 28, and download again. Nothing in the second file replaces "Vacation" from October 25, which is after the new return on September 21, or the deadline for the family leave that's been lost. The page doesn't say to delete them.
4. **A job that begins the day after the birth gives no leave of any kind.** Hired June 1, with a birth on May 31, the page says "No leave applies", even with 12 vacation days saved. A birth a day later gives six weeks of recovery.

## January 8, 2027: a second review

This one looked where the first didn't, and found three more bugs. One is in the warnings about an early birth, and two hide something on some screens. The code hasn't changed, so the two bugs above are still open.

### What was tried

All of this was on the released site, in headless Chromium.

- 1,200 generated parents, comparing what the page says in one place with what it shows in another. A partner's dates, the start of childcare, the stages, the comparison with the due date's plan, 1,413 cutoffs and 3,870 ticks after a moved birth were all right. "No change" wasn't, which is bug 1. Each distinct sentence in "Sequence", and each reason for leave that isn't taken, was read.
- Saves made by four earlier builds, which kept their plans and ticks. A tab left open on the build before this ticket doesn't damage a newer save.
- Dates typed a key at a time, sorting both tables, blocked storage, and going Back to a page whose save another tab had changed.
- Emulated touch on screens from 320 pixels wide, dark mode, high contrast, the print styles, and Persian, Thai, Arabic and Japanese settings.
- Not tried: another browser, a real phone, a screen reader, or a calendar app.

### Bugs

Each case starts from the example, with due June 7, 2027 and hired May 31, 2026. Other dates are in 2027.

**1. With a return date or a budget, "Early or late" can say that eligibility doesn't change for a birth that loses bonding leave.**

- Input: hired January 15, with 0 vacation days. Choose "A return date" of July 19, the first day after recovery. Open "Early or late".
- Right answer: a birth on or before June 1 loses bonding leave, and the page says so. This parent qualifies on the due date, and needs that leave to reach July 19 after an early birth. A birth on June 2 uses 3 days of it. On June 1 "Eligibility" says "Not eligible", with 179 of the 180 days, and they're back July 13. README.md says that leave which is refused or lost is always explained. It excepts leave that's only cut out by the return, but here it's refused.
- What it did: all five early rows say "No change" under "Eligibility". They do say "Misses your return date", but not why. The only cutoff given, there and above the tabs, is April 7, for disability pay, so a birth 6 days early looks safe. With the birth set to June 1, there's no "You lose bonding leave", only "Leave runs out".
- A return one day later, on July 20, gives the June 1 warning and "Loses bonding leave" in all five rows. A budget of 4,500 has the same fault as July 19.

**2. In high contrast, you can't see which working days are chosen, or the timeline's bars.**

- Input: turn on forced colors, as a Windows contrast theme does (emulated here). Click "Wed" under "Working days".
- Right answer: the four days that are worked look different from the other three, as the chosen radio button does. Every figure depends on this answer.
- What it did: all seven days look the same, before and after the click, while the return moves from November 10 to November 15. The timeline's bars and pay columns are invisible too, so prenatal leave, vacation and the partner's leave have empty lanes.

**3. A partner's dates can't be read by touch.**

- Input: on a touch screen 390 pixels wide, tap the first bar of "Partner home", or press and hold it.
- Right answer: "Jun 7 – Jun 20: 2 weeks", as a mouse gets. The same gap for a keyboard was mended as a bug in 62cbf50.
- What it did: nothing appears. The bars are too narrow for a label, and none of the six tabs has those dates.

### For the owner to decide

These aren't counted as bugs, but each could hurt a parent. README.md names the first two.

1. **Correcting the due date moves a birth that was typed as a date.** Type a birth on May 28, which loses family leave. Correct the due date to June 10. The birth becomes May 31, the warning goes, and you're back November 3, where September 21 is right for May 28. Nothing says that the birth moved.
2. **A lapsed tick turns back to "Done" when the birth is later still.** Tick "Ask your manager for bonding leave", which is for July 19 to September 10. With a birth on June 21 it says that its dates have changed. With June 22 it's "Done" again, though the leave is now August 3 to September 27. This is the same rule as point 2 of the first review.
3. **Scrolling on a phone can replace the birth date.** Type May 28, and then swipe up with a finger that lands on the slider. The page scrolled, and the birth became June 18, with family leave back in the plan. Chromium's sliders move wherever they're touched, and the typed date can't be got back except by typing it again.
4. **"You qualify" is said of bonding leave that's still out of reach.** As the other parent, hired December 20, 2026, choose a return on June 14. "Eligibility" says "You qualify, but you're back at work before it would start". You have 176 of the 180 days on your return, and would only qualify by staying home on more vacation, which it doesn't say.
