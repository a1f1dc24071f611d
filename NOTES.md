# Notes

## Open questions about the spec
SPEC.md is a brief, so these were decided here. The owner may want them otherwise.

- **Should a qualified nurse be told that she has no attempts left at an exam that she lacks?** By
  rule 8's definition she lacks a required exam once its pass expires. But her award stands (rule 1)
  and she has no "No route" line, so it shows only in that exam's row, as "2 of 2".

## Rules that must always hold
1. A nurse is qualified only if all her required passes were valid on the same day. She is qualified
   from the first such day, and it's never taken back.
2. An excused absence never uses an attempt.
3. Failing a voluntary retake never removes or shortens a pass that is still valid. Nor does anything
   else.
4. No sitting counts, or is offered, unless the nurse holds its prerequisites, has an attempt left,
   has served her wait and is within her stay.
5. A near miss earns the extension that was promised, and nothing else earns one. It never brings
   back a pass that has expired. No near miss after the day of her award changes her stay or any
   pass, though it still uses an attempt and starts the wait.
6. While she has a route to the qualification, a nurse who passes at the sitting called her last
   chance is still in time, if she passes her other exams in time too. If she lets it go by, she has
   to retake the passes that it names, or else has no route left. If a retake, or an exam that leads
   to it, can't wait until she has let that sitting go by, it has a last chance of its own, which
   says what she gives up without it.
7. A nurse with no route is told so, or is shown a way (rule 9). She gets "Deadlines (meeting them may
   not be enough)" in place of "Last chances", since they don't promise that she can qualify. They
   are exactly the sittings that she may take as things stand, in an exam in which she has no valid
   pass, after which something ends before that exam's next listed sitting. That's her stay, or else
   a pass that's the exam's prerequisite or is required along with it. An exam's final listed
   sitting is never one, since its next isn't known.
8. Until she's qualified, a nurse with no attempts left at an exam that she lacks is always told so,
   whatever else is in her way. Of several, the first in the programme is named. She *lacks* an exam
   if she has no valid pass in it today, and it's either required or a prerequisite of an exam that
   she lacks.
9. A nurse who can qualify only by two or more further passes in one exam is shown one way, in place
   of the "No route" line, unless the check of repeats reaches its limit. If she passes every sitting
   of it, each result is accepted and she is qualified. No single sitting could be left out.

## Other rules that a user would notice
- Each last chance is worked out alone, so she may not be able to meet them all together.
- A near miss earns nothing while she holds that exam's pass, even on a renewal that she needs. Need
  shifts when dates are added, and a granted extension mustn't.
- A pass uses an attempt, and the count never starts again. So a nurse who passes at her last attempt
  can't sit again when that pass expires.
- An unexcused absence uses an attempt, and starts no wait.
- A result takes effect on the day of its sitting, and opens the next stage from the day after.
- Nobody sits after her stay. But the stay limits only sittings, so a later exemption can still
  complete the qualification.
- If her attempt limits rule out every way with repeats, the report says that too few attempts are
  left. The check of repeats stops after a fixed amount of work, and the report then says that there
  are too many ways to check, and shows none.
- A nurse who has a route is shown no way with repeats, though a last chance may warn of needing one.
- Apart from rule 8, if several things are in her way, the first that the search meets is named.
- A past sitting with no entry counts as one that she didn't enter, even if its result is awaited. A
  sitting today is open until it has an entry.
- Different exams may be sat on the same day. That day's exemptions count first, then its passes,
  and then its failures. So a near miss today extends a pass that she has yet to gain today, and her
  routes allow for that.
- In these rules, a voluntary retake is any sitting of an exam in which she still has a valid pass.
  That includes one that the report marks "(renewal)", as it does if all her routes need that exam,
  or if she has no route and the pass will expire.
- A failed voluntary retake uses an attempt and starts the wait. A passed one renews the pass, unless
  the one that she holds lasts longer.
- A programme is refused if a near miss would extend neither the stay nor another exam's pass.
- A near miss extends an exemption as it does a pass. A failure with no `missed_by` is no near miss.
- An excused absence is accepted for any listed sitting, even one that she couldn't have entered.
- A pass that she gained stands when its prerequisite later expires.
- A period in months ends the day before the same date in its last month, or at the end of that month
  if it has no such date.
- Results dated after the day of the report are neither counted nor checked. The report says how many
  there are.
- Names of candidates and exams have to match exactly, apart from spaces around a CSV cell.
