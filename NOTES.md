# Notes

## Open questions
The brief is silent on these. Each has the answer that the app gives today.

- **Does a sheet count before it's accepted?** Only accepted sheets count as light *used*. But the light on a waiting sheet has probably fallen already, so it's set aside before the daily hours are worked out. A mistyped reading therefore shortens a room's hours until it's corrected or returned.
- **What is a room's "usual brightness"?** A figure that the conservator sets. The room's page shows the average of the accepted readings beside it, and warns when they run brighter.
- **When does the year begin?** On January 1, by the house's clock. A season lies within one year, so a winter opening is entered as part of two. Nothing is carried over, whether it was saved or overspent.
- **Rounded down to what?** To a quarter of an hour.
- **May a conservator accept their own sheet?** Yes, since a house may have only one.

## Rules that must always hold
### Who may see and do what
- A visitor sees only the sign-in form. Nobody joins without a conservator's invitation.
- A **guide** sees every room's figures, and the times and readings on every sheet. They hand in sheets, and correct or withdraw their own.
- A **conservator** can do all that. They also accept and return sheets, look after the rooms, the season and the house's clock, and invite, promote and disable people.
- Only a conservator can change an allowance. Each change is kept, with who made it and why.
- Only a conservator can accept or return a sheet, and only as it was when they saw it.
- Nobody hands in a sheet in someone else's name, or changes what someone else wrote.
- A guide's notes on a sheet, and the reasons for returning it, are read only by that guide and the conservators.

### Counting the light
- Light is brightness multiplied by time, in lux-hours.
- Where reported times overlap in one room, those minutes count once, at the brighter reading.
- A returned or withdrawn sheet counts for nothing.
- The suggested daily hours are rounded down. Kept to on every open day that's left, at the room's usual brightness, they never overspend the allowance.

### The record
- The times and readings on an accepted sheet can't change. A conservator has to return it first.
- No sheet is for a day that hasn't come yet, or for a room that doesn't exist.
- No room or sheet is ever deleted, and a sheet's history is never rewritten.
