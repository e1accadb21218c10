# Notes

## Open questions
- **Is a month fine enough for a rolling period?** The plan goes month by month, so a period is taken to be any run of whole calendar months: for 5 years, any 60 in a row. A period that begins in the middle of a month isn't totaled.
- **What makes a piece "rested"?** The spec gives no length of rest. Here a stand-in has to have spent at least the month before in the dark, besides having allowance to spare.
- **May a plan go over an allowance?** The spec says to mark when a piece must come down, so such a booking is accepted and marked, and not refused.

## Rules that must always hold
1. A piece's light is brightness times open hours, past and planned together, and it's totaled exactly over every rolling period.
2. No piece goes over its allowance without a mark at the month when it must come down.
3. No piece is in two cases at once, no case holds two pieces at once, and no piece is booked for a case that it doesn't fit.
4. A suggested stand-in is rested, is free, shares the community or the technique, fits the case, and stays within its own allowance, including its later bookings.
5. Light that a piece has already received never leaves its record unless the curator says so.
6. The curator's work is never lost or half saved, and a file that can't be read is never overwritten.
