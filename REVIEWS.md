# Reviews

## 2027-01-09, at 368faee
**No bug was found.**

### What was tried
- About 14,000 drawn programmes of 2 to 4 exams, with 8 nurses each, against a separate model of the
  rules that tries every route. The dates favoured ties, month ends and sittings on the report's day.
  Stays, passes, attempts, next sittings, awards, sittings in time, last chances, ways with repeats
  and summaries all agreed. So did the outcomes, refusals and summary lines of 91,000 histories with
  up to four awaited results.
- Odd files: a byte order mark, CRLF and bare CR, blank, short and long rows, open quotes, repeated
  columns and JSON keys, the same results twice, a file cut short, a link and a pipe. Each was read
  rightly or refused with a message, except as in 5 below.
- Names with commas, Japanese, line breaks and terminal escapes, on a page and in a summary. The
  years 0000 and 9999, and the largest waits, lifetimes and extensions.
- 200 nurses with three exams held daily for five years. A summary took 3 s, or 7 s with a result
  awaited for each.

### For the owner to decide
README.md or NOTES.md allows each of these, so they aren't bugs. But each could hurt a nurse.

1. **A summary's "no route if" can suggest that a pass would save her.** N3 is held on 2026-12-06 and
   2027-07-04, and a near miss adds 12 months to the stay. Nursing needs N3, and is on 2028-02-13.
   Her stay ends on 2027-12-31, and her first N3 is awaited. On 2027-01-08 her line is
   `no route if N3 on 2026-12-06 is failed, result awaited`, but her page shows that she has no route
   if she passes, either. The ticket's plain `no route, result awaited` wouldn't suggest that. This
   bears on the open question in NOTES.md.
2. **A summary doesn't say that it left an entry out.** Add `Joy Reyes,2028-02-13,Nursing,excused,,`
   to the demo, for an absence that's excused in advance. On 2027-01-08 her line is still
   `last chance 2028-02-13 Nursing`, the very sitting that she'll miss. The only one left to her is
   2027-02-14. Her page has the same last chance, though it does say "Not counted yet: 1 later
   result". A result with a mistyped year, such as 2072, is left out in the same way.
3. **`needs repeats` hides a sitting that can't be missed.** N3 lasts 12 months, and is held on
   2027-01-10 and 2028-12-03. Skills (2027-10-03) needs it, and Nursing (2029-02-18) needs both. On
   2027-01-08 her line is just `needs repeats`, and her page shows "One way" and no deadline. Three
   days later her line is `no route`.
4. **A summary says plain `no route` when the check of repeats gave up.** With test/repeats.sh's 12
   exams and limit of 5, her page says "repeating exams might do", but her line looks like that of a
   nurse who can't qualify. It takes a far larger programme than the demo's.
5. **An exemption whose `until` is lost lasts for good,** even in an exam whose passes expire.
   `Grace Dizon,2025-06-16,JLPT N3,exempt,,` gives "exempt for good" and offers her Nursing. A blank
   cell does that, and so does a file that's cut just before that date.
6. **A result that nobody entered looks like a sitting that she skipped.** On 2027-02-20 the demo
   shows Maria with 0 of 3 attempts, and nothing asks what happened at her last chance on 2027-02-14.
7. **A "(voluntary)" retake can cost her a later chance.** N3 lasts 24 months and allows 2 attempts,
   and she passed on 2025-07-06. She's offered 2026-12-06 as voluntary. If she fails it, she can't
   renew N3, and Nursing on 2028-02-13 is no longer in time. Nothing warns her beforehand.

The owner has already settled three more, which behave as NOTES.md says: one sitting can bring another
exam's last chance forward, a near miss on a needed renewal earns nothing, and a pass uses an attempt.

## 2027-01-09, a second look, at 9836be3
**One bug was found.**

### What was tried
The first review checked each day's page by itself. This one followed nurses from day to day.
- 80,000 drawn nurses in 4,000 programmes of 3 to 5 exams, which often share a day. Each was reported
  on at every sitting, once sitting nothing and once passing at each last chance, to see whether she
  lost anything unwarned. The bug and gap 8 were first built by hand.
- The time for nurses who already hold passes, in 1,500 programmes of 3 to 16 exams, held from daily
  to yearly. It was at most 0.05 s a nurse with up to 9 exams, and 2.7 s with up to 16. None panicked.
- Spreadsheet habits: padded and full-width spaces, Latin-1, other forms of date, a repeated heading
  and a column of notes. Also odd JSON numbers, a calendar that's cut at either end, and the clock in
  other time zones. Each was read rightly or refused with a message, except as in 10 and 11.
- README.md's two library examples, which compile and give the right answers.

### Bug: a retake that can't wait gets no last chance, if there are two ways to keep it open
programme.json:

```json
{"qualification": "Nurse", "required": ["Nursing"], "exams": [
  {"name": "N5", "valid_months": 30, "sittings": ["2024-12-01", "2026-12-06"]},
  {"name": "N3", "prerequisites": ["N5"], "valid_months": 24,
   "sittings": ["2025-07-06", "2026-12-06", "2027-07-04"]},
  {"name": "Nursing", "prerequisites": ["N3"], "sittings": ["2027-02-14", "2028-02-13"]}]}
```

The one candidate is `Ana,2028-06-14`, and her results are `Ana,2024-12-01,N5,passed,,` and
`Ana,2025-07-06,N3,passed,,`. Run it with `--on 2026-12-06`, or `--on 2026-11-01`.

**The right answer** has a last chance on 2026-12-06, which says that she otherwise gives up Nursing
in 2028. That sitting needs a new N3 pass. So on 2026-12-06 she has to retake either N3, or else N5,
which leads to N3 on 2027-07-04. Neither can wait until Nursing on 2027-02-14 has gone by. Rule 6 in
NOTES.md says that such a retake, "or an exam that leads to it", has a last chance of its own.

**The program** calls both retakes voluntary, and gives neither a last chance, even on the day:

```text
  N5       valid through 2027-05-31  1         2026-12-06 (voluntary)
  N3       valid through 2027-07-05  1         2026-12-06 (voluntary)
  Nursing  none                      0         2027-02-14
Still to pass for Nurse, with the sittings that are in time:
  Nursing  2027-02-14, 2028-02-13
Last chances:
  2027-02-14  Nursing  after this, the N3 pass ends on 2027-07-05
  2028-02-13  Nursing  after this, no sitting of Nursing is listed that would do
```

Her summary line is `last chance 2027-02-14 Nursing`. On 2026-12-07, Nursing in 2028 is no longer in
time, and on 2027-02-15 she has no route. Without N3's sitting on 2027-07-04, the page does warn of
2026-12-06, so listing one more date takes the warning away. With N5 on 2026-11-29 instead, the
warning is missing until 2026-11-30.

### For the owner to decide
These are numbered on from the first review's.

8. **She can lose every route overnight, three months before her first last chance.** N3 lasts 24
   months, and is held on 2025-07-06 (which she passed), 2027-07-04 and 2027-12-05. Skills (2027-07-04
   and 2027-10-03) and Nursing (2028-02-13) both need it, and both are required. Her stay ends on
   2028-06-14. On 2027-07-04 she has to pass N3 or Skills, but her page has no last chance that day,
   and her line is `last chance 2027-10-03 Skills`. On 2027-07-05 it's `no route`.

   This follows from "each last chance is worked out alone", which is settled, so it isn't counted as
   a bug. But in the case that was put to the owner, running the report after each sitting brought the
   warning in time. When the two sittings share a day, no run ever does. Of 62,246 drawn nurses with a
   route, 227 lost it on a day on which they had no last chance.
9. **Passing the "(renewal)" that she's offered can leave her with no route.** N3 lasts 12 months,
   allows 2 attempts, and is held on 2026-07-05 (which she passed), 2027-01-10 and 2027-07-04. Nursing
   needs it, on 2028-02-13. On 2027-01-09, "May sit next" says `2027-01-10 (renewal)`. If she passes
   then, the new pass ends before Nursing and she has no attempts left. The only hint is that this
   date isn't among those "in time".
10. **Ditto marks in a column of notes drop results without a word.** Add a `note` column to the
    demo's results, with just `"` in Joy's last two lines. CSV takes all that's between the two marks
    for one cell, so her near miss is lost. Her line moves from `last chance 2028-02-13 Nursing` to
    `last chance 2027-02-14 Nursing`, and the exit code is 0. It takes a file that's typed by hand.
11. **A summary doesn't tell a calendar that ends from a stay that ends.** Take the 2028 and 2029
    Nursing dates out of the demo, as if they weren't announced yet. On 2027-01-08 Liza, whose stay
    lasts until 2028-12-14, is `no route` and heads the list, above two nurses whose last chance is
    in five weeks. From 2027-02-15, everyone who isn't qualified is `no route`.
