# Notes

## Open questions
None.

## Rules that must always hold
1. A piece's light is brightness times open hours, past and planned together, and it's totaled exactly over every rolling period. A period is a run of whole calendar months.
2. No piece goes over its allowance without a mark at the month when it must come down.
3. No piece is in two cases at once, no case holds two pieces at once, and no piece is booked for a case that it doesn't fit.
4. A suggested stand-in is rested, is free, shares the community or the technique, fits the case, and stays within its own allowance, including its later bookings. It never spends light that's promised to a loan.
5. Light that a piece has already received never leaves its record unless the curator says so.
6. The curator's work is never lost or half saved, and a file that can't be read is never overwritten.
7. Brightnesses for different months give the same totals, in whatever order they're entered.
8. No day's light is counted for one piece in two cases, or for two pieces in one case.
9. Resting a piece never changes the light that any piece has had up to today.
10. No piece is booked while it's away, or is away in two places at once.
11. No loan takes a piece over its allowance without a mark, in this month or any later one.
12. After a merge, the kept piece's light in each month is exactly what the two entries had between them.
13. A merge changes no other piece's light, bookings or absences.
14. No window saves over a museum that it hasn't read.
15. `x` in a light record removes the chosen line's own entry, or nothing.
16. A piece stays within its allowance if it's queued for no longer than "Safe for", and through its loan if that's dimmed to its most lux from next month on.

## Other rules
- Each piece has its own allowance and its own period, in whole years. Using exactly the allowance is within it.
- A period of 5 years is any 60 calendar months in a row. One that begins in the middle of a month isn't totaled, and can be over by up to a month's light with no mark.
- A piece is rested if it spent the month before in the dark, here or away. A stand-in also has to have had no light in the month when it goes up.
- A booking that takes its piece over the allowance is accepted and marked.
- The plan is taken to be what happened. A booked month that has passed is the piece's past, with nothing to confirm.
- A mark is the first month, from this one on, that ends a period over the allowance. Earlier months that were over are shown in red, but aren't marked.
- From a booking's mark, `n` goes to the one after it. From anywhere else, it goes to the soonest. It doesn't visit absences.
- A new piece or case gets the number after the highest, so it may get that of one that was removed.
- Where pieces share a name, matched as communities are, every lane, list, title and message puts the number first, as in "#2 Huipil". The list of pieces and the saved reports, which have the numbers already, don't.
- A piece fits if it's no wider and no taller than the case. It's never turned, and depth isn't recorded.
- A month on show at 0 lux, or with the museum closed throughout, counts as a month in the dark.
- Communities and techniques match whatever their case and accents, and however many spaces are between their words. Punctuation counts, but ' ’ ‘ ʼ and the saltillo ꞌ are one character, in searches too. A blank matches nothing, but a placeholder such as "unknown" matches itself.
- Stand-ins are listed by how long they can stay, then by community before technique, then by the longest rest.
- A piece isn't offered if any period that ends in or after the stand-in's first month would be over, even one that its own later bookings fill by themselves.
- If a stand-in can't cover the whole gap, the resting piece keeps the remaining months, and is marked again if they're too much.
- A piece with a mark rests from its mark, and one with none rests from the cursor, but never from before this month. If the list of stand-ins is left open until that month is over, or the clock is set back to an earlier day, choosing from it changes nothing and says why.
- A piece that's rested in the current month keeps the days so far, including today, on its record. They follow any correction to the case's brightness or the hours, and `x` in the record removes them.
- The day of a rest belongs to the piece that comes down. Whatever comes next in that month, for that piece or in that case, counts from the following day, and the record says so. With several such rests on record before it, the latest counts, and with none, it counts from the 1st. That holds for saved museums too, but never changes past light.
- The lanes' panel gives the hours that count for the booking under the cursor, or for an empty case, the whole month's.
- A piece that goes up after one rest and is rested that same day gets no light. Its record has a line of 0 hours, "up and down on" that day.
- One rest is before another if it was recorded first, even if the clock has since been set back. Once `x` removes a rest's days, what came next no longer waits for it.
- The calendar dates a changeover to the start of its month, except that a piece that's rested in the current month comes down on that day, and a piece that counts from the day after a rest goes up on the day of that rest.
- Queuing or lengthening pushes back the bookings behind, as far as needed. If that would put a piece in two cases, or book it while it's away, nothing changes. Shortening or removing leaves a gap.
- "Safe for" is the longest stay such that it and every shorter one keep the piece within its allowance from their first month on, both with its bookings where they are and where queuing would push them. It stops before the piece's next booking. It doesn't say whether queuing will be refused, or whether other pieces will be pushed over, which is accepted and marked.
- A case's brightness changes from a month, and the usual hours from a day, so neither rewrites earlier light. Special days replace the usual hours, and where they overlap, the one added later counts.
- Every brightness that's entered with a month is kept and shown in the case's history, even one that changes nothing. A second entry for the same month replaces the first.
- The form for editing a case opens with Brightness blank. Left so, it changes no brightness, and From is ignored.
- Any brightness that has a month can be removed. A case's first brightness can only be corrected, by leaving From blank.
- In a file that was edited by hand, brightness changes count by their months, in any order. Of two for the same month, the one listed later counts.
- A new museum is open 8 hours a day and closed on Mondays, until its hours are edited.
- The first usual hours always count as from 1900-01-01, whatever a saved file says, and so do the next if the first are removed. Saving them with a later From adds hours from that day, and with From left alone corrects them. Editing any other hours' From moves that entry.
- Past light that's typed in can't run beyond this month. It adds to any other light in the same month.
- Past light that's dated after this month, by a hand-edited file or a wrong clock, counts in the totals. If a piece is over in such a month, every screen warns of it, one piece at a time.
- Any change that would lower the light received up to today asks first. A merge asks only its own question. Undo doesn't ask, and goes back up to 100 changes of this run.
- A piece or a case that has bookings, even old ones, can't be removed, or resized so that they no longer fit. Nor can one be removed while it has the days before a rest on record. A piece that has absences, even ended ones, can't be removed.
- Months run from 1900 to 2199, brightness is whole lux up to 200,000, and hours and lux-hours have up to two decimal places. A form refuses more digits after the point, even zeros, as in 45.000. A number that's too large is refused for that, whatever its places.
- Only one copy of the program can have a folder open, but a folder that's put in its place counts as another. `--sample` does nothing in a folder that has a museum.
- If museum.json is missing but its reports are still there, the program won't start, since a new museum's reports would replace them.
- A save that fails is shown and tried again. If it still fails on leaving, the museum is printed and the exit code is 1.
- A window compares museum.json with what it last read or saved at each change, at `w` and on leaving, but not while it's idle. If it differs, that's a failed save, even with nothing new to save, and no report is written. Once the file is put back or removed, the window saves again.
- Writing the reports deletes light-records/piece-N.csv for a piece that has been removed or merged into another, and no other file.
- An absence has a piece, a place and a first month, which may be past. Its brightness and hours a month have past light's limits, and are both given or both blank. Blank, or with either at 0, it's dark. Only a dark one may have no last month, which means until further notice. Editing it can't change its piece.
- Each month away adds its brightness times its own hours, whatever the museum's hours, and has a line in the light record under the place's name. Dark months have no lines. A month away that has begun counts as received in full.
- An absence that shares a month with its piece's booking or other absence is refused, naming that case or place and its months. So is a hand-edited file that has such a clash.
- A piece that was rested partway through a month can leave in the dark that month, but for light only from the next. No other absence may include that month, not even a dark one that began earlier.
- A stand-in is offered only for the months before it leaves. "Safe for" stops there too, and says "away" if the piece is gone in the first month.
- An absence with light is accepted even if it's over the allowance, and is marked at its first month, from this one on, that ends a period over. A dark one is never marked, and nor is one that has ended. Every screen warns of marked absences, with their count and the soonest, beside any other message.
- An absence with hours above 0 has a most lux: the highest whole brightness, up to 200,000, at which no period that includes any of its months is over, counting all the piece's other light. A month that has begun counts at no less than the absence's own brightness. Past periods count, and with no last month, so does every month through 2199. It's "none" if even 0 is too much.
- The Away screen lists absences by first month and then piece number. Those whose last month is over come after the rest, in the same order.
- The calendar has a piece leave as its absence's first month starts, even after a rest in that month, and be back as the month after the last starts. It also has any mark. These lines follow the month's changeovers: returns, then departures, then marks, each by piece number. The place is under Case, and the piece under Take down.
- A merge gives the duplicate's past light, bookings, days before a rest and absences to the kept piece, with the same cases, places and dates, and removes the duplicate. Nothing else about the kept piece changes, the names needn't match, and neighboring bookings aren't joined. One that takes the piece over its allowance is accepted and marked.
- A merge always asks once, with both pieces' numbers, as in "#15 Huipil". It's one change, for saving and for undo.
- A merge is refused in its form, before the question, for a blank, a number that no piece has or the duplicate's own. So is one that would leave the kept piece with a booking or an absence that would be refused by itself. A clash names both entries' places and dates.
- In the month of one entry's rest, a merge is refused unless the other's later stays in that month already count from after that day, as its stand-in's does. That holds even if the days in question had no light.
- `x` in the record removes all the months of the chosen line's past light, and its question names the first and the last. Past light at 0 lux or 0 hours goes with no question. A booking's or a loan's line has no `x`.
- A month's lines are its past light, its days before a rest, and then its booking or loan. A duplicate's past light follows the kept piece's.
