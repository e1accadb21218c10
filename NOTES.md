# Notes

## Open questions
None.

## Rules that must always hold
1. A piece's light is brightness times open hours, past and planned together, and it's totaled exactly over every rolling period of whole calendar months. The order in which brightnesses for different months are entered makes no difference.
2. No booking or loan takes a piece over its allowance, in this month or any later one, without a mark at the month when it must come down.
3. No piece is in two places at once, on show or away. No case holds two pieces at once, or is booked for a piece that doesn't fit it. No day's light is counted for one piece in two cases, or for two pieces in one case.
4. A suggested stand-in is rested, is free, shares the community or the technique, fits the case, and stays within its own allowance, including its later bookings and loans.
5. A piece stays within its allowance if it's queued for no longer than "Safe for", and through its loan if that's dimmed to its most lux from next month on.
6. Light that a piece has already received never leaves its record unless the curator says so. Resting a piece never changes any light up to today, and `x` in a light record removes the chosen line's own entry, or nothing.
7. After a merge, the kept piece's light in each month is exactly what the two entries had between them, and every other piece's light, bookings and absences are as they were.
8. The curator's work is never lost or half saved. No window saves over a file that it hasn't read, or couldn't read.

## Other rules
SPEC.md and README.md give the rest.

### Pieces and cases
- Each piece has its own allowance and its own period, in whole years. Using exactly the allowance is within it.
- A piece fits if it's no wider and no taller than the case. It's never turned, and depth isn't recorded.
- A new piece or case gets the number after the highest, so it may get that of one that was removed.
- A piece or a case can't be removed while it has bookings, days before a rest or absences, even old ones. Nor can it be resized so that a booking no longer fits.
- Names, communities and techniques match whatever their case and accents, and however many spaces are between their words. Punctuation counts, but ' ’ ‘ ʼ and the saltillo ꞌ are one character, in searches too. A blank matches nothing, but a placeholder such as "unknown" matches itself.
- Where pieces share a name, every lane, list, title and message puts the number first, as in "#2 Huipil". The list of pieces and the reports have the numbers already.
- Months run from 1900 to 2199, brightness is whole lux up to 200,000, and hours and lux-hours have up to two decimal places. A form refuses more digits after the point, even zeros, as in 45.000. A number that's too large is refused for that, whatever its places.

### Brightness and hours
- Every brightness that's entered with a month is kept and shown in the case's history, even one that changes nothing. A second entry for the same month replaces the first. A hand-edited file may list them in any order, and of two for one month, the one that's listed later counts.
- The form for editing a case opens with Brightness blank. Left so, it changes no brightness, and From is ignored. Any brightness that has a month can be removed, but a case's first can only be corrected, by leaving From blank.
- A new museum is open 8 hours a day and closed on Mondays. Special days replace the usual hours, and where they overlap, the one added later counts.
- The first usual hours are always dated 1900-01-01, whatever a saved file says, and so are the next if the first are removed. Saving them with a later From adds hours from that day, and with From left alone corrects them, for the past too. Editing any other hours' From moves that entry.

### Lanes and marks
- The plan is taken to be what happened. A booked month that has passed is the piece's past, with nothing to confirm.
- A booking, loan or merge that takes a piece over its allowance is accepted and marked. Earlier months that were over are shown in red, with no mark. A dark absence is never marked.
- Every screen warns of marked absences, with their count and the soonest, beside any other message.
- `n` visits the bookings' marks. From one of them it goes to the next, and from anywhere else to the soonest.
- Queuing or lengthening pushes back the bookings behind, as far as needed. If that would put a piece in two cases, or book it while it's away, nothing changes. Shortening or removing leaves a gap.
- "Safe for" is the longest stay such that it and every shorter one keep the piece within its allowance, both with its bookings where they are and where queuing would push them. It stops before the piece's next booking or absence, and says "away" if the piece is gone in the first month.
- The lanes' panel gives the hours that count for the booking under the cursor, or for an empty case, the whole month's.

### Rests and stand-ins
- A piece with a mark rests from its mark, and one with none from the cursor, but never from before this month. If the list of stand-ins is left open until that month is over, or the clock is set back to an earlier day, choosing from it changes nothing and says why.
- A stand-in is rested if it has no light in the month when it goes up or the month before. A month on show at 0 lux, or with the museum closed throughout, has none.
- A piece isn't offered if any period that ends in or after the stand-in's first month would be over, even one that its own later bookings fill by themselves. One that's due to leave is offered only for the months before then.
- Stand-ins are listed by how long they can stay, then by community before technique, then by the longest rest. If one can't cover the whole gap, the resting piece keeps the remaining months, and is marked again if they're too much.
- A piece that's rested in the current month keeps the days through today on its record, where they follow any correction to the brightness or the hours. Whatever comes next that month, for that piece or in that case, counts from the day after the latest such rest, and its record says so. A piece that goes up after one rest and is rested that same day has a line of 0 hours, "up and down on" that day.
- One rest is before another if it was recorded first, even if the clock has since been set back. Once `x` in the record removes a rest's days, what came next no longer waits for it.

### The light record
- A month's lines are its past light, its days before a rest, and then its booking or loan. A loan's lines have the place's name, and dark months away have none.
- Past light that's typed in can't run beyond this month, and adds to any other light in the same month. If a hand-edited file or a wrong clock dates it later, it still counts, and every screen warns of the pieces that are over in such a month, one at a time.
- `x` removes all the months of the chosen line's past light, and its question names the first and the last. Past light at 0 lux or 0 hours goes with no question. A booking's or a loan's line has no `x`.
- Any other change that would lower the light received up to today asks first, and a month away counts in full once it has begun. Undo doesn't ask, and goes back up to 100 changes of this run.

### Absences
- An absence may begin in the past, and editing it can't change its piece. Its brightness and hours are both given or both blank, and with either at 0 it's dark too. Each month adds its brightness times its own hours, whatever the museum's hours.
- An absence that shares a month with its piece's booking or other absence is refused, naming that case or place and its months. So is a hand-edited file that has such a clash.
- A piece that was rested partway through a month can leave in the dark that month, but for light only from the next. No other absence may include that month, not even a dark one that began earlier.
- Only an absence with hours above 0 has a most lux, which is a whole number up to 200,000, or "none" if even 0 is too much. Every period that includes any of its months counts, even a past one, and with no last month, that's every month through 2199.
- The Away screen lists absences by first month and then piece number. Those whose last month is over come after the rest, in the same order.

### Merges
- The two names needn't match. The duplicate's stays keep their cases, places and dates, and the kept piece keeps its own number, name, community, technique, size and allowance. The duplicate's past light follows the kept piece's, and neighboring bookings aren't joined.
- A merge asks just one question, with both pieces' numbers, as in "#15 Huipil". It's one change, for saving and for undo.
- A merge is refused in its form, before the question, for a blank, a number that no piece has or the duplicate's own. So is one that would leave the kept piece with a booking or an absence that would be refused by itself, and a clash names both entries' places and dates. In the month of one entry's rest, the other's later stays must already count from after that day, as its stand-in's does, even if the days in question had no light.

### The calendar
- A changeover is dated to the start of its month. But a piece that's rested in the current month comes down on that day, and one that counts from the day after a rest goes up on the day of that rest.
- A piece leaves as its absence's first month starts, even after a rest in that month, and is back as the month after the last starts. These lines follow the month's changeovers: returns, then departures, then marks, each by piece number. The place is under Case, and the piece under Take down.

### The folder
- Only one copy of the program can have a folder open, but a folder that's put in its place counts as another. `--sample` does nothing in a folder that has a museum.
- If museum.json is missing but its reports are still there, the program won't start, since a new museum's reports would replace them.
- A window compares museum.json with what it last read or saved at each change, at `w` and on leaving, but not while it's idle. If it differs, that's a failed save, even with nothing new to save. Once the file is put back or removed, the window saves again.
- Writing the reports deletes any light-records/piece-N.csv for which there's no piece N, even if there never was one, and no other file.
