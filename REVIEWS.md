# Reviews

## 9 January 2027, at f990024
Two bugs were found, and neither is in the merge's own arithmetic. Each input below begins from the sample on 9 January 2027, and was typed into the built program.

### Bugs, worst first
**1. In a light record, `x` on a loan's line removes a different entry: past light that looks like it.**
- Input: lend the Red wedding huipil (no. 2) to Puebla from 2026-02 to 2026-03, at 50 lux and 240 hours. Add a second Red wedding huipil (no. 15), with past light at Puebla from 2026-01 to 2026-09, at 50 lux and 240 hours. Merge no. 15 into no. 2, which has then used 110%. To drop the two doubled months, open its record, choose the second February line, which is the loan's, and press `x` and `y`.
- Right answer: the nine months of past light stay. NOTES.md says that `x` removes "the chosen line's own entry", and a loan's line otherwise has no `x`, since it's removed on the Away screen. Without the loan the piece has used 90%, and can stand in for the Gala huipil for 1 of 3 months, as in the ticket's case 1.
- What it did: it offered "x remove this past light" on the loan's line, removed January to September, and left the loan. The question named only January, and the nine months were named only after the `y`. Seven months, or 84,000 lux-hours, are now on no record. The piece shows 20% used, and is the first stand-in offered, for 3 of 3 months. That would really take it to 139,200 of its 120,000, with no mark.

**2. "Safe for" can call a stay safe that takes that very piece over its allowance.**
- Input: set the Dim gallery to 50 lux from 2028-03. Queue the Pansy blouse there for July and August 2027. Move to June 2027, which is empty, press Enter, and search for "silk". The Silk-flowered huipil is "Safe for 3 months". Book it for those 3.
- Right answer: 2 months. "Safe for" counts a piece's later bookings, and queuing pushes back the bookings behind it. Three months push this piece's own September to February into November to April.
- What it did: it said 3 months, and booking them took the piece to 64,880 of its 60,000 lux-hours in April 2028. That booking does get a mark, but it's off the screen, and the message only says that the piece is booked.

### For the owner to decide
These may be deliberate, and most are in README.md or NOTES.md, but each could hurt.
1. **Should editing the first usual hours keep to their From?** Press `4` and `e`, set From, "the first day of these hours", to 2027-06-01, and open on Mondays for 8 hours. All earlier months change too, with no question. The Gala huipil goes from 31,600 to 36,800 lux-hours by the end of January, and its mark from April to March. Dated hours are added with `a`, but a dated brightness is entered with `e` and From, so it's an easy slip.
2. **Should it be possible to shorten past light?** With January to June and April to September at one place, removing either entry, as README.md advises after a merge, also drops three months that weren't doubled. The question names just one month, and the rest have to be typed again.
3. **Should a merge say when it loosens the allowance?** Merging no. 1 into no. 2 trades 60,000 in 3 years for 120,000 in 5, and the garment's April mark goes. The ticket asks for that, but the question shows neither allowance.
4. **Should two entries with the same absence merge?** If one loan or retirement was entered in both, the merge is refused with "One piece can't be in both places at once", though it names the same place and months twice. The curator has to remove one first. This is part of the open question in NOTES.md.
5. **Should a piece that's already over be warned of while it's in the store?** Merging no. 3 into no. 14 takes it to 120%, and a loan that has ended can do the like. It shows under Used and in the record, but there's no mark or warning.
6. **Should a loan at 0 lux hold light back?** Lend no. 2 from 2027-09 to 2028-05, at 0 lux and 240 hours, to learn its most lux of 55. It's still the Gala huipil's first stand-in, and putting it up lowers that to 41 with no warning.
7. **Should long names get their numbers too?** At 80 columns, the calendar cuts "Huipil de gala de San Felipe Usila" and "Huipil de gala de San Felipe Jalapa" before they differ.
8. **Should the program notice that museum.json has changed under it?** A copy that's put there while it's open is overwritten at the next change. If the file is deleted, `q` exits with 0 and doesn't save it again, so only the reports are left. Opening an older copy deletes the saved records of newer pieces on leaving.
9. **Periods that begin mid-month** are settled, and work as README.md says: 15,500 lux-hours within 12 months has no mark on an allowance of 8,000 a year.

### What else was tried, and was right
- Merges of a piece on show, of a piece into its stand-in, and again after an undo. Other keys during the question, and a new piece that takes the duplicate's number.
- 60 runs of 120 random actions, with over 300 merges among rests, loans, brightnesses, special days and undos, on screens from 20 by 6 to 200 by 60. Nothing panicked, and every museum reopened. The saved records' amounts and the calendar's marks matched a separate calculation from museum.json.
- The largest allowance, width, brightness and hours over all 300 years, and a pasted name with a formula, control characters and 300 more characters.
- A museum.json that was empty, cut short, doubled, misspelled or a link out of its folder, each of which was refused. A second copy of the program, also through a link, one museum inside another's folder, and the folder moved away and back while in use.
- Ctrl-C, SIGTERM, SIGHUP, SIGKILL and a closed terminal after a merge. The merge was always kept, and only SIGKILL left the reports out of date.
- 10,000 pieces with 120 months of past light each, periods of 100 or 300 years, and 2,000 absences. The slowest key, the list of stand-ins, took 2 s, and a merge 0.2 s, in 150 MB.

The date changing during a run wasn't tried.

## 9 January 2027, second review, at 8d98891
The code is the same as above, so those two bugs are still open. This review looked where that one didn't, and found two more. Both need unusual circumstances. Each input was typed into the built program, and begins from the sample on 9 January 2027 unless it says otherwise.

### Bugs, worst first
**1. If the folder is restored from a backup while the program is open, a second copy can open it too, and its saved work is then lost.**
- Input: copy the folder `museum` to `backup`, and open `museum` in one window. Leave that open, and run `mv museum old && cp -r backup museum`. Open `museum` in a second window, give the Red wedding huipil (no. 2) past light at Puebla from 2026-01 to 2026-09, at 50 lux and 240 hours, and quit. In the first window, press `+` and `q`.
- Right answer: the second window is refused, or the first doesn't save over its work. NOTES.md says that only one copy can have a folder open, that the curator's work is never lost (rule 6), and that received light never leaves a record unless the curator says so (rule 5).
- What it did: both windows ran and saved, with no warning, and both exited with 0. The nine months, or 108,000 lux-hours, are gone from museum.json and from piece-2.csv. On reopening, the piece was never lit, and is the Gala huipil's first stand-in, for 4 of 4 months. That would really take it to 150,000 of its 120,000. This goes beyond question 8 above, since the work that's lost was entered in the program itself.

**2. With a large collection, `s` on a permanent booking freezes the program for minutes.**
- Input: a museum with the sample's hours, a case at 20 lux, and 10,000 pieces of one community that fit it, each allowed 300,000 lux-hours in 5 years. Queue one there from January 2027, holding Right until the length stops at 2,076 months, which is December 2199. Press `s` on it.
- Right answer: the list within seconds. Two tickets ask that keys stay quick with 10,000 pieces, and a booking has no "until further notice", so this is the nearest thing. test/run.py has such a booking too.
- What it did: the list took 242 s, with nothing on the screen to say that it was working. With 1,000 pieces it took 25 s. With 10,000, a booking of 30 years took 6 s, and one of 10 years 0.8 s.

**The first review's bug 1 needs no loan or merge.** Give the Gala huipil past light at "Entrance case" from 2026-06 to 2026-11, at 50 lux and 200 hours. In its record, `x` and `y` on the second November line, which is the booking's, remove June to November.

### For the owner to decide
1. **Should the most lux of a loan that has begun count only the months to come?** Lend no. 14 from 2026-09 to 2027-06, at 50 lux and 240 hours. By the end of January it has had all of its 60,000, but the most lux is 25, as if every month had been that dim. That's what the ticket asked for, but a borrower who's told to dim to 25 takes it to 90,000. Editing the loan to 25 does ask first.
2. **Should undo say what it undid, or have a redo?** Press `+`, then `2`, and type "huipil" without first pressing `/`. The `u` undoes the longer booking, that's saved, and the next letter clears "Undone." Nothing shows that a change is gone.
3. **Should removing a piece with past light say that the piece goes?** `x` on no. 3 asks only whether to take "some of" its light away, and `y` is "correct the record". That removes the whole piece, and on leaving, its saved record. In the record itself, the same key and the same question remove just one entry.
4. **Should a stand-in need light to spare for at least a day?** Give no. 2 past light from 2026-01 to 2026-10, at 50 lux and 240 hours, which is all of its allowance. On 30 April it's still offered for the Gala huipil, for "1 of 3 months", since April has no days left. The calendar then hangs it on 30 April, and puts the Gala huipil back on 1 May. That booking is marked.
5. **Should cases be told apart, as pieces are?** Two cases can both be called "Vitrina", and then neither the calendar nor changeovers.csv says which is meant. At 80 columns, the calendar also cuts "Vitrina de la sala norte" and "Vitrina de la sala sur" to the same words.
6. **Should "120.000" be refused?** As an allowance it's read as 120 lux-hours, though "7,5" is refused so as not to be misread. The slip errs on the safe side.
7. **Should ´ count as an apostrophe?** It has its own key on a Spanish keyboard, but Me´phaa and Me'phaa don't match.
8. **Should a file be kept if it only looks like a record?** A light-records/piece-2026.csv of the curator's own is deleted on leaving, though there never was a piece 2026.

Two things are only untidy at 80 by 24. Quarter hours run the months' totals together on the Hours screen, as in "212.75193", and cut off Sunday. A case with 70 dated brightnesses hides the list of cases while it's chosen.

### What else was tried, and was right
- The date changing during a run, by shifting the clock that the program reads: a list of stand-ins left open into the gap's first month and past it, the list of pieces to queue left open into the next month, and an undo two months later.
- 30 runs of 100 random actions, with about 1,500 changes of date, forward and back, some with a form, list or question open. They had about 500 rests and 300 stand-ins. By a separate day-by-day calculation, no received light was lowered without a yes or an undo, no rest changed it, and every stand-in was rested and within its allowance. The saved records and marks matched, and nothing panicked.
- The date in Oaxaca's time zone while it's already tomorrow in UTC, and an unknown zone, which is refused.
- Setting up an empty museum by the keys, two forms typed in one burst, a key typed before the start, and pastes outside a field.
- Hand-edited files with a key given twice, a misspelled key inside a piece or an absence, a week of six or eight days, three decimal places or Latin-1, each of which was refused. One with a byte-order mark and CR LF opened.
- A save that failed, which was shown, and went through by itself once it could, with a dialog open.
