# Notes

README.md explains the words that are used here, such as *held*, *set aside* and *missing*.

## Open questions
There are none.

## Rules that must always hold
### Who may see and do what
- A visitor sees only the sign-in form. Nobody joins without an invitation from someone who is still a conservator and isn't disabled. An invitation belongs to the conservator who last sent it, even if the invitee asks for its link again. README.md has the exception, for one that was saved without its sender.
- A **guide** sees every room's figures and plans, and the times and readings on every sheet. They hand in sheets. A **conservator** can do all that, and also looks after the rooms, the season and the house's clock, and invites, promotes and disables people.
- Only a conservator can change an allowance. Each change is kept, with who really made it, on what day, and why.
- Only a conservator can make, change or cancel a plan, and only as it was when they saw it. Nobody can for a retired room, or once the plan's year is over.
- Only a conservator can accept or return a sheet, and only as it was when they saw it.
- Only its guide can correct or withdraw a sheet, and only while it's waiting or returned. Nobody hands in a sheet in someone else's name, or changes what someone else wrote.
- A guide's notes on a sheet, and the reasons for returning it, are read only by that guide and the conservators.
- No person or room is given a name that's blank, that has a direction control (U+202A to U+202E or U+2066 to U+2069), or that another has, even one who's disabled or one that's retired. Two names are the same if they differ only in case, spacing or invisible characters, and U+2800, the blank Braille pattern, counts as a space. A name that's already saved stays and blocks nothing else, but any change to it, even of its case, is a new name.

### Counting the light
- Where reported times overlap in one room, those minutes count once, at the brighter reading. A sheet counts in the same way whether the house was open or closed, and even if the room was resting or retired.
- Only accepted sheets count as light *used*, but a waiting sheet's light comes off what's left too. A withdrawn sheet counts for nothing, and nor does the reading on a returned one.
- Each booked minute that no waiting or accepted sheet covers is *held*, once, at the brightest booking that covers it, even after its day and while its room is retired. If it's on a returned sheet too, it's held at the room's usual brightness if that's brighter. A sheet that says that the shutters stayed closed covers no minutes, so a booking that didn't happen has to be changed or cancelled.
- Each minute that a returned sheet covers, and no booking or waiting or accepted sheet does, is *set aside* once, at the room's usual brightness. That goes for every day of the year that isn't missing, including today and before the season is set.
- Once the season is set, a past open day is *missing* until it has a waiting or accepted sheet, even one that says that the shutters stayed closed. Returning a sheet never takes a day off the missing list, and nor does retiring a room. Only these days are excused:
  - A day before both the room was added and its first sheet that year. That's its earliest sheet that isn't withdrawn, so it may be a returned one.
  - A rest day.
  - A day that the room spent wholly retired, which leaves out the day that it was retired and the day that it came back, by the house's clock at the time. A room that's still retired is treated as if it came back today.
- A room's average goes by just its accepted minutes that no booking covers, so readings at booked minutes never change it. With no such minutes, it has none.
- Nobody can book light that the room can't afford, even when two conservators book at once. Making or changing a booking is refused if that would raise its year's total of used, waiting, set-aside and held light, and leave it over the allowance. Nothing else is refused for its light.

### The daily hours
- The daily hours are rounded down to a quarter of an hour, unless they're the whole visiting day, which they never exceed. A room's *days left* are the open days that aren't its rest days, and today is one until midnight. Kept to on each of those at the room's usual brightness, the hours never overspend the allowance, even if the shutters were open as long on each missing day, and all the set-aside and held light falls too.
- If today is one of the days left, the hours are worked out as if the room had no sheets for today. If keeping to those would overspend, given what's really on today's sheets, they're cut to the most quarters of an hour that wouldn't. Today's sheets never raise them. In every other figure, and in the hours on a closed day or a rest day, today's sheets count at once.
- On one of the days left, keeping to the hours means opening for the *time left today*. That's the hours, less each unbooked minute on today's waiting, accepted or returned sheets, counted once. It's never more than the hours, or below zero.

### The record
- The times and readings on an accepted sheet can't change. A conservator has to return it first.
- No sheet is for a day that hasn't come yet, or for a room that doesn't exist.
- No room or sheet is ever deleted, and a withdrawal is final.
- Each change to a sheet adds one step to its history, which says who really made it, when, and what they did. Nothing else is added there, and it's never rewritten.
- No plan is ever deleted or moved to another room, and each says who really last changed it, and when. Cancelling is final, and a cancelled plan counts for nothing.

## Other rules that people will notice
### The year and the clock
- The year begins on January 1, by the house's clock. A season lies within one year, so a winter opening is entered as part of two. Nothing is carried over, whether it was saved or overspent.
- Until a year's season is set, every day counts as open, from 10:00 to 17:00. The seasons of last year, this year and next year can be set.
- A change of time zone may put the date back, and each rule goes by the date as it then is. So a sheet that's already in can be for tomorrow, and it still counts. Around New Year, the old year and its allowance can be reopened for a day or so.
- A new allowance applies to the whole of this year and to later ones. A past year keeps the one that it ended with.

### Sheets and Review
- A sheet is for one room and one day, this year or last, and has up to 48 readings of 1 to 150,000 lux. One with no readings says that the shutters stayed closed.
- A sheet's times are read off the wall clock, with no allowance for the night when the clocks change. Any seconds are dropped, and closing at 00:00 means at the end of the day.
- A guide can have up to 24 sheets waiting for one room and day, and 2,000 for one year that haven't been accepted, counting the returned and withdrawn ones. They can't correct a sheet once its history has 50 steps. A conservator has no such limits.
- Returning a sheet needs a reason, and a correction waits for the conservator again. A conservator can return one that they've accepted, or accept one that they've returned. They may accept their own.
- Review shows the oldest 60 waiting sheets. "Accept all" leaves out any that is for an earlier year by the house's clock, has a note, was corrected, overlaps another, reads over twice the usual brightness, is "Dimmer than booked", lets light into a room that's overspent this year, or lets it in on a rest day outside the booked times ("Room was resting"). Those are under "Worth a closer look", and can be accepted one at a time. If one of the rest has changed meanwhile, it accepts none.
- A sheet is "Dimmer than booked" if, at any minute that it covers, its own brightest reading is under half the brightness of a booking that covers that minute. Its card in Review gives each such booking's title, times and brightness, earliest first.
- A search of the sheets can be up to 500 bytes long.

### Plans
- A plan has a title of up to 60 characters that isn't blank, and a first and last day, both in this year or both in next. It covers every day from the first through the last, open or not, and they may be past. Plans may overlap, and a change may move one between this year and next.
- A booking has daily times and an expected brightness, which are entered like one reading on a sheet. A booked day keeps its ordinary hours as well, or its share if it's missing.
- A refused booking is told how far over the allowance it would leave its year, rounded up. Next year goes by the allowance as it now stands.
- Before a plan for this year is saved, its form shows the daily hours as they are and as they would be.
- A room's page lists its plans for the year shown by first day, with the cancelled ones, and this year's page lists next year's too. A booking is marked "Waiting for its sheet" while any of its minutes on a past day is held, even at a brighter booking's figure.

### A room's card and page
- Light is rounded up to a whole lux-hour to be shown, and what's left is rounded down. The daily hours come from the exact figures.
- The page says how much is set aside, and how much is held in the year shown. Neither is part of the light that's shown as used, waiting or left, or of the spreadsheet, which has the accepted light with its overlaps settled.
- A room that's overspent says "Keep shut" and by how much. Otherwise, one that holds light, and whose total is over the allowance, says "Keep shut" and how much it's short.
- On a rest day, or when the season has only rest days left, the headline is "Resting". If the room is also overspent or short, the line under it says "Keep shut" and the amount.
- Once the season is over, a room that holds light says what's left and what's held, and doesn't call it spare.
- Once any time has come off today's hours, the card and the page give the time left, as in "1 h 10 min left today" or "None left today". That's only beside hours above zero, and the time of day makes no difference.
- The page explains its hours by the figures that leave out today's sheets, and says so. If those sheets have cut the hours, it says that too.
- The page shows the year's average, to the nearest lux, and says if any accepted minutes were left out of it, even if they all were. When it's more than a tenth above the usual brightness, the page and the card warn of it, but only while their headline is hours above zero.
- The card shows today's bookings, earliest first.
- The chart's line ahead skips rest days, and climbs by each day's held light, but not by what's set aside. Of today's hours, it adds just the time that's left. Light that's held on a past day is added at today.
- In a chart, the left and right arrow keys move by a day, or with Shift by a week.
- A retired room leaves the first screen and takes no new sheets, but keeps its record and can be brought back. Its page lists its missing days, and says to bring it back first to hand in their sheets.

### People
- Disabling or demoting a conservator withdraws every invitation of theirs that hasn't been taken up, whatever its role. Enabling or promoting them again doesn't revive it, and people who have joined stay.
- A conservator who's added by ADMIN_EMAIL is called "Conservator", with a number if that's taken.
