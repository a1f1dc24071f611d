# Reviews

## 2027-01-09, at 368faee
**No bug was found.**

### What was tried
- About 14,000 drawn programmes of 2 to 4 exams, with 8 nurses each, against a separate model of the
  rules that tries every route. The dates favoured ties, month ends and sittings on the report's day.
  Stays, passes, attempts, next sittings, awards, sittings in time, last chances, ways with repeats
  and summaries all agreed. So did the outcomes, refusals and summary lines of 91,000 histories with
  up to four awaited results.
- Odd files: a byte order mark, CRLF and bare CR, blank, short and long rows, open quotes, repeated
  columns and JSON keys, the same results twice, a file cut short, a link and a pipe. Each was read
  rightly or refused with a message, except as in 5 below.
- Names with commas, Japanese, line breaks and terminal escapes, on a page and in a summary. The
  years 0000 and 9999, and the largest waits, lifetimes and extensions.
- 200 nurses with three exams held daily for five years. A summary took 3 s, or 7 s with a result
  awaited for each.

### For the owner to decide
README.md or NOTES.md allows each of these, so they aren't bugs. But each could hurt a nurse.

1. **A summary's "no route if" can suggest that a pass would save her.** N3 is held on 2026-12-06 and
   2027-07-04, and a near miss adds 12 months to the stay. Nursing needs N3, and is on 2028-02-13.
   Her stay ends on 2027-12-31, and her first N3 is awaited. On 2027-01-08 her line is
   `no route if N3 on 2026-12-06 is failed, result awaited`, but her page shows that she has no route
   if she passes, either. The ticket's plain `no route, result awaited` wouldn't suggest that. This
   bears on the open question in NOTES.md.
2. **A summary doesn't say that it left an entry out.** Add `Joy Reyes,2028-02-13,Nursing,excused,,`
   to the demo, for an absence that's excused in advance. On 2027-01-08 her line is still
   `last chance 2028-02-13 Nursing`, the very sitting that she'll miss. The only one left to her is
   2027-02-14. Her page has the same last chance, though it does say "Not counted yet: 1 later
   result". A result with a mistyped year, such as 2072, is left out in the same way.
3. **`needs repeats` hides a sitting that can't be missed.** N3 lasts 12 months, and is held on
   2027-01-10 and 2028-12-03. Skills (2027-10-03) needs it, and Nursing (2029-02-18) needs both. On
   2027-01-08 her line is just `needs repeats`, and her page shows "One way" and no deadline. Three
   days later her line is `no route`.
4. **A summary says plain `no route` when the check of repeats gave up.** With test/repeats.sh's 12
   exams and limit of 5, her page says "repeating exams might do", but her line looks like that of a
   nurse who can't qualify. It takes a far larger programme than the demo's.
5. **An exemption whose `until` is lost lasts for good,** even in an exam whose passes expire.
   `Grace Dizon,2025-06-16,JLPT N3,exempt,,` gives "exempt for good" and offers her Nursing. A blank
   cell does that, and so does a file that's cut just before that date.
6. **A result that nobody entered looks like a sitting that she skipped.** On 2027-02-20 the demo
   shows Maria with 0 of 3 attempts, and nothing asks what happened at her last chance on 2027-02-14.
7. **A "(voluntary)" retake can cost her a later chance.** N3 lasts 24 months and allows 2 attempts,
   and she passed on 2025-07-06. She's offered 2026-12-06 as voluntary. If she fails it, she can't
   renew N3, and Nursing on 2028-02-13 is no longer in time. Nothing warns her beforehand.

The owner has already settled three more, which behave as NOTES.md says: one sitting can bring another
exam's last chance forward, a near miss on a needed renewal earns nothing, and a pass uses an attempt.
