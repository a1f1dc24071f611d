# Notes
README.md explains the terms that are used here. No question about the spec is open.

## Rules that must always hold
1. A nurse is qualified only if all her required passes were valid on the same day. She is qualified
   from the first such day, and it's never taken back.
2. An excused absence never uses an attempt.
3. Failing a retake never removes or shortens a pass that is still valid, whether it's marked
   voluntary or not. Nor does anything else.
4. No sitting counts, or is offered, unless the nurse holds its prerequisites, has an attempt left,
   has served her wait and is within her stay.
5. A near miss earns the extension that was promised, and nothing else earns one. It never brings
   back a pass that has expired. No near miss after the day of her award changes her stay or any
   pass, though it still uses an attempt and starts the wait.
6. While she has a route to the qualification, a nurse who passes at the sitting called her last
   chance is still in time, if she passes her other exams in time too. If she lets it go by, she has
   to retake the passes that it names, or else has no route left. If a retake, or an exam that leads
   to it, can't wait until she has let that sitting go by, it has a last chance of its own, which
   says what she gives up without it.
7. A nurse with no route is told so, or is shown a way (rule 9). She gets "Deadlines (meeting them may
   not be enough)" in place of "Last chances", since they don't promise that she can qualify. They
   are exactly the sittings that she may take as things stand, in an exam in which she has no valid
   pass, after which something ends before that exam's next listed sitting. That's her stay, or else
   a pass that's the exam's prerequisite or is required along with it. An exam's final listed
   sitting is never one, since its next isn't known. The next listed sitting is used even if she's
   excused from it, so the one before an excused sitting doesn't become a deadline in its place.
8. Until she's qualified, a nurse with no attempts left at an exam that she lacks is always told so,
   whatever else is in her way. Of several, the first in the programme is named. She *lacks* an exam
   if she has no valid pass in it today, and it's either required or a prerequisite of an exam that
   she lacks.
9. A nurse who can qualify only by two or more further passes in one exam is shown one way, in place
   of the "No route" line, unless the check of repeats gives up. If she passes every sitting of it,
   each result is accepted and she is qualified. No single sitting could be left out.

While a result is awaited, rules 1 to 9 hold within each of her outcomes, and so do these:

10. No result takes back what the top of her page says. Whichever comes, she has at least that stay
    and those passes, and may take each sitting that's offered there.
11. She's never said to be qualified, or to have no route, outside an "If", unless that's so in every
    outcome. Nor can a caller of the library mistake one outcome for fact.
12. Once the results are entered and void lines removed, that day's report gives the stay, award,
    sittings and last chances that were shown for that outcome.

With `--summary`:

13. Every nurse who would get a page gets exactly one line.
14. No last chance on a nurse's page is earlier than the one on her line.

On any page, and within each outcome:

15. A nurse who sits nothing never loses her last route on a day without a last chance. So sittings
    that could stand in for each other share a *joint chance*. She has at most one, on the first day
    that would cost her every route, or the last sitting in time of an exam that's still to pass, if
    she let all but her last chances go by. That's looked for only through the day of her earliest
    other last chance, so such a day may show only once an earlier last chance has gone by.
16. A sitting from which she's excused is never offered, is on no route or way, and is no last chance
    or deadline. It's still a listed sitting, so her deadlines go by its date (rule 7). Her stay is
    likewise named as what's in her way if a sitting that would do is listed after it, excused or not.

## Other rules that a user would notice
Of her history:
- Different exams may be sat on the same day. That day's exemptions count first, then its passes, and
  then its failures. So a near miss today extends a pass that she has yet to gain today, and her routes
  allow for that.
- A sitting today is open until it has an entry, which may be `awaited`.
- The stay limits only sittings, so an exemption after it can still complete the qualification.
- A failed retake starts the wait. A passed one renews the pass, unless the one that she holds lasts
  longer.
- A pass that she gained stands when its prerequisite later expires.
- A period in months ends the day before the same date in its last month, or at the end of that month
  if it has no such date.

Of what's ahead of her:
- A joint chance goes by her routes, so it doesn't name an exam that would help only if she passed it
  that day and again later. Nor does it name the exam whose last sitting is at stake, even if that's
  held on the day, just as a single retake's last chance doesn't.
- Her other last chances on a joint chance's day are taken as open to her, not as passed. So if two
  retakes share a day with Nursing's first last chance, she's still warned that she needs one of them
  to keep next year's Nursing open.
- A last chance may warn that she'd need repeats after it, and then shows no way.
- Apart from rule 8, if several things are in her way, the first that the search meets is named.
- If she has no route, a retake is marked "(renewal)" whenever the pass that she holds will expire.

While a result is awaited:
- In each outcome, the result takes effect from the day of its sitting.
- A history is also refused if an awaited sitting is void in every outcome, or has another result or
  absence. An exemption on that day isn't another result of it.
- Of several faults, more than four awaited results come first, and then an awaited sitting with a
  second line. Next is the earlier of a sitting that's always void and an entry that rests on an
  awaited result. If no outcome allows all her entries, the one named is where the outcome that gets
  furthest stops. Where outcomes give different reasons for one entry, it's the first outcome's.
- If an exemption in one outcome and a pass in another end on the same day, she's shown as exempt,
  since the exemption is hers whatever the result.
- If no sitting is open in every outcome, "May sit next" gives a reason only if they all give it in the
  same words. So "nothing within the stay" is one reason, even if their stays differ.
- "(too early)" can also mark a sitting that's too late: the first that every outcome allows may come
  after all that are in time in one of them.
- If she has no route in several outcomes but not in all, her summary line names the last on her page.
  If several outcomes' last chances tie by date and first name, it shows the first.

Of the files:
- A programme is refused if a near miss would extend neither the stay nor another exam's pass.
- Names of candidates and exams have to match exactly, apart from spaces around a CSV cell.
