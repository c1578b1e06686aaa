# Reviews

## January 8, 2027

Two bugs were found, both with the birth date's field. No fault was found in the plans themselves.

### What was tried

All of this was on the released site, in headless Chromium.

- 2,400 generated parents, against a model written apart from the project's. They covered all five choices and starts, any working week, births from 20 weeks early to 3 late, service near each limit, and the least and most pay. The totals, each day's leave, each week's pay, eligibility, both kinds of advice, deadlines, "Early or late" and the calendar file's leave all agreed.
- 950 random steps of typing, clicking and reloading. Whenever no field was marked, the headline was right for the fields on show.
- Odd numbers, half-typed and impossible dates, two tabs, "Start over", the Back button, a save cut short, full storage, six pairs of language and time zone, and a phone's width. The largest plan takes about 20 ms for a step of the slider.
- Not tried: another browser, a touch screen, or a calendar app.

### Bugs

Each case starts from the example, with due June 7, 2027 and hired May 31, 2026. Other dates are in 2027.

**1. A birth date that's typed while another answer is blank turns into a different date, which can promise leave that's been lost.**

- Input: clear "Yearly pay". Change the due date to June 14. Then type May 28 as the birth date. Type 78000 as the pay.
- Right answer: the birth is May 28, so family leave is lost, you give up $6,900 and you're back September 21. That's what the same two dates give, in the same order, if the pay is never blank. README.md has the birth move when the due date is corrected, but here the due date wasn't touched after the birth was typed.
- What it did: as the pay was typed, the birth date became June 4, with no warning. The plan has all 20 weeks of family leave, gives up $15,900 and is back November 9. It isn't dimmed, can be downloaded, and is the same after a reload.
- With due July 12 and a birth on July 5, the same steps refuse the birth: "Enter a birth date from Jan 18, 2027 to Jun 28, 2027". Typing the pay then replaces it with July 12, and you're back December 15, where December 8 is right.

**2. The page can stay on "An answer needs fixing" when every answer is right.**

- Input: choose "A budget", and clear its field. Change the due date to July 12. Type July 5 as the birth date. Type 9000 as the budget.
- Right answer: a plan for a birth on July 5, a week early, which isn't dimmed and can be downloaded. README.md only has a plan marked while an answer or the birth date is missing or wrong.
- What it did: it says "An answer needs fixing" and disables "Add to calendar", but marks no field. The birth date reads July 5, beside "On the due date", and the plan is for July 12. Choosing "Time" and changing the pay don't clear it. A reload does, and loses the July 5.

### For the owner to decide

README.md names each of these, so they aren't counted as bugs, but each could hurt a parent.

1. **Prenatal leave can run out, though the ticket says that it lasts until the baby comes.** This is README.md's open question. Stop 4 weeks before, with a birth on June 21, and you're at work from June 14 to 18, at 41 weeks pregnant. That's so even under "Time" with 60 vacation days saved. Those days get no notice and no calendar event. The due date's plan warns of an early birth above the tabs, but not of this. For someone who stops 3 weeks before, it begins with a birth 15 days late, and "Early or late" ends at 14, so that shows nothing either.
2. **"Confirm your first day back" can say "Done" for the wrong day.** As the other parent, hired March 1, tick it for a return on June 23. Set the birth to June 14. You're now back June 30, but it's still "Done", since its deadline of June 9 came before the birth. Nothing says to tell HR the new day.
3. **A second calendar file leaves the first one's events standing.** Download the example, set the birth to May 28, and download again. Nothing in the second file replaces "Vacation" from October 25, which is after the new return on September 21, or the deadline for the family leave that's been lost. The page doesn't say to delete them.
4. **A job that begins the day after the birth gives no leave of any kind.** Hired June 1, with a birth on May 31, the page says "No leave applies", even with 12 vacation days saved. A birth a day later gives six weeks of recovery.
