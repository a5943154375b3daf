# Notes

## Open questions
There are none.

## Rules that must always hold
### Who may see and do what
- A visitor sees only the sign-in form. Nobody joins without a conservator's invitation.
- Nobody joins on the invitation of someone who is no longer a conservator, or is disabled. An invitation belongs to whoever last sent it. README.md has the exception, for one that was saved without its sender.
- A **guide** sees every room's figures and plans, and the times and readings on every sheet. They hand in sheets, and correct or withdraw their own.
- A **conservator** can do all that. They also accept and return sheets, look after the rooms, the season and the house's clock, and invite, promote and disable people.
- Only a conservator can change an allowance. Each change is kept, with who really made it, on what day, and why.
- Only a conservator can make, change or cancel a plan, and only as it was when they saw it. Nobody can for a retired room, or once the plan's year is over.
- Only a conservator can accept or return a sheet, and only as it was when they saw it.
- Nobody hands in a sheet in someone else's name, or changes what someone else wrote.
- Nobody can take or be given a name that someone else has, even someone who's disabled.
- No new or changed name of a person or a room is blank, or has a direction control, U+202A to U+202E or U+2066 to U+2069.
- A guide's notes on a sheet, and the reasons for returning it, are read only by that guide and the conservators.

### Counting the light
- Light is brightness multiplied by time, in lux-hours.
- Where reported times overlap in one room, those minutes count once, at the brighter reading.
- Only accepted sheets count as light *used*. A waiting sheet's light has probably fallen already, so it's set aside before the daily hours are worked out. A mistyped reading therefore shortens a room's hours until it's corrected or returned. "Today's hours" below says when today's sheets are left out.
- A day that's listed as missing keeps a day's share of the light until it has a waiting or accepted sheet, even one that says that the shutters stayed closed.
- Returning a sheet never takes a day off the missing list, and nor does retiring a room.
- A withdrawn sheet counts for nothing, and nor does the reading on a returned one.
- Each booked minute that no waiting or accepted sheet covers is *held*, once, at the brightest booking that covers it, even after its day. If it's on a returned sheet too, it's held at the room's usual brightness if that's brighter. Held light comes off that year's allowance before the daily hours are worked out.
- Each minute that a returned sheet covers, and no booking or waiting or accepted sheet does, is set aside once, at the room's usual brightness, before the daily hours are worked out. That goes for every day of the year that isn't listed as missing, including today and before the season is set, though "Today's hours" below says when the hours leave today's out.
- Readings at booked minutes never change a room's average.
- A rest day isn't one of that room's open days left, and is never missing. Bookings and sheets on it count as on any other day.
- The suggested daily hours are rounded down to a quarter of an hour. Kept to on every open day that's left, which today means for the time that's left, at the room's usual brightness, they never overspend the allowance, even if the shutters were open as long on each missing day, and at the times on the other days' returned sheets, and all the held light falls too.
- Nobody can book light that the room can't afford, even when two conservators book at once. Making or changing a booking is refused if that would raise its year's total of used, waiting, set-aside and held light, and leave it over the allowance. Sheets and allowances are never refused because of a booking.

### Today's hours
These apply on a day that's one of the room's open days left. On a closed day or a rest day, today's sheets count at once, and no time is said to be left.
- The daily hours are worked out as if the room had no sheets for today, so today's bookings are taken at their full light. Any other change shows at once.
- The exception is when keeping to those hours would overspend the allowance, given what's really on today's sheets. They're then the most quarters of an hour that wouldn't. Today's sheets never raise them.
- Each minute on today's waiting, accepted or returned sheets comes off today's hours, unless it's booked. A minute that's on several sheets comes off only once.
- The time left today is never more than the daily hours, and never below zero.

### The record
- The times and readings on an accepted sheet can't change. A conservator has to return it first.
- No sheet is for a day that hasn't come yet, or for a room that doesn't exist.
- Only its guide can correct or withdraw a sheet, and a withdrawal is final.
- No room or sheet is ever deleted, and a sheet's history is never rewritten.
- Each change to a sheet adds one step to its history, which says who really made it, when, and what they did. Nothing else is added there.
- No plan is ever deleted or moved to another room, and each says who really last changed it, and when. Cancelling is final, and a cancelled plan counts for nothing.

## Other rules that people will notice
- A room's usual brightness is a figure that the conservator sets. The room's page shows the year's average beside it, to the nearest lux. When that's more than a tenth higher, the page and the room's card warn of it, but only while their headline is hours above zero.
- The average goes by just the accepted minutes that no booking covers, ignoring cancelled bookings. With no such minutes, there's no average or warning. Where accepted minutes were left out, the room's page says so, even if they all were.
- The year begins on January 1, by the house's clock. A season lies within one year, so a winter opening is entered as part of two. Nothing is carried over, whether it was saved or overspent.
- The daily hours are never longer than the visiting day. An open day counts as one that's left until midnight, even once its sheet is in.
- Once any time has come off today's hours, the room's card and page say what remains, to the minute, as in "1 h 10 min left today" or "None left today". That's only beside hours above zero, and the time of day makes no difference.
- Today's sheets show at once in the light that's used, waiting, left, set aside and held, and in whether a room is overspent or short, or can afford a booking.
- A room's page explains its hours by the figures that leave out today's sheets, and says so. If those sheets have cut the hours, it says that too.
- A room's page says how much is set aside for returned sheets, beside its daily hours. That isn't part of the light that's shown as used, waiting or left, or in the charts or the spreadsheet.
- Until a year's season is set, every day counts as open, from 10:00 to 17:00. The seasons of last year, this year and next year can be set.
- The house's clock is UTC until a conservator sets its time zone. Times on a sheet are read off the wall clock, with no allowance for the night when the clocks change.
- A change of time zone may put the date back, and each rule goes by the date as it then is. So a sheet that's already in can be for tomorrow, and it still counts. Around New Year, the old year and its allowance can be reopened for a day or so.
- Light on a day when the house is closed counts like any other.
- Light is rounded up to a whole lux-hour to be shown, and what's left is rounded down. The daily hours come from the exact figures.
- A new allowance applies to the whole of this year and to later ones. A past year keeps the one that it ended with.
- A sheet is for one room and one day, this year or last, and has up to 48 readings of 1 to 150,000 lux. Its times are to the minute, and any seconds are dropped. Closing at 00:00 means at the end of the day. A sheet with no readings says that the shutters stayed closed.
- A guide can have up to 24 sheets waiting for one room and day, and 2,000 for one year that haven't been accepted, counting the returned and withdrawn ones. They can't correct a sheet once its history has 50 steps. A conservator has no such limits.
- A guide can correct or withdraw a sheet that's waiting or returned. A correction waits for the conservator again.
- Returning a sheet needs a reason. A conservator can return one that they've accepted, or accept one that they've returned. They may accept their own, since a house may have only one conservator.
- Review shows the oldest 60 waiting sheets. "Accept all" leaves out any that is for an earlier year by the house's clock, has a note, was corrected, overlaps another, reads over twice the usual brightness, is "Dimmer than booked", lets light into a room that's overspent this year, or lets it in on a rest day outside the booked times ("Room was resting"). Those are under "Worth a closer look", and can be accepted one at a time. If one of the rest has changed meanwhile, it accepts none.
- A sheet is "Dimmer than booked" if, at any minute that it covers, its own brightest reading is under half the brightness of a booking that covers that minute and isn't cancelled. Its card in Review gives each such booking's title, times and brightness, earliest first. It frees their held light like any other sheet.
- Once the season is set, a past open day with no waiting or accepted sheet is listed as missing unless it's a rest day, from the day that the room was added or its first sheet that year. That's its earliest sheet that isn't withdrawn, so it may be a returned one.
- A day that a room spent wholly retired is never missing. The day that it was retired and the day that it came back, by the house's clock at the time, still need a sheet. One that's handed in afterward for a retired day counts like any other.
- In every year, a retired room lists just the missing days that it would if it were brought back today. Its page doesn't offer them for handing in, and says to bring it back first.
- Two names are the same if they differ only in case, spacing or invisible characters. In a name, U+2800, the blank Braille pattern, counts as a space. A look-alike letter from another alphabet makes a different name.
- A name that's already saved stays, even if it couldn't be given now, and blocks nothing else that its person or room does. Any change to it, even of its case, has to pass the rules for a new name.
- Disabling or demoting a conservator withdraws every invitation of theirs that hasn't been taken up, whatever its role. Enabling or promoting them again doesn't revive it, and people who have joined stay. A link that the invitee asks to have sent again is still the same invitation.
- If an invitation can't be delivered, only the server's log says so, and People still lists them as invited.
- A conservator who's added by ADMIN_EMAIL is called "Conservator", with a number if that's taken.
- No two rooms have the same name. A retired room leaves the first screen and takes no new sheets, but keeps its record and can be brought back.
- A search of the sheets can be up to 500 bytes long.
- In a chart, the left and right arrow keys move by a day, or with Shift by a week.
- A room's spreadsheet has its accepted light, with the overlaps settled.

### Plans
- A plan is a booking or a rest, for one room. It has a title of up to 60 characters that isn't blank, and a first and last day, both in this year or both in next. It covers every day from the first through the last, open or not, and they may be past. Plans may overlap, and a change may move one between this year and next.
- A booking has daily times and an expected brightness, which are entered like one reading on a sheet. A booked day keeps its ordinary hours as well, or its share if it's missing.
- A sheet that says that the shutters stayed closed covers no minutes, so it releases no held light. A booking that didn't happen has to be changed or cancelled.
- A booking is marked "Waiting for its sheet" while any of its minutes on a past day is held, even at a brighter booking's figure.
- A refused booking is told how far over the allowance it would leave its year, rounded up. Next year goes by the allowance as it now stands. A rest is never refused for the light.
- A room that holds light and isn't overspent, but whose total is over the allowance, says "Keep shut" and how much it's short, rounded up.
- On a rest day, or when the season has only rest days left, the headline on the room's card and page is "Resting". If the room is also overspent or short, the line under it says "Keep shut" and the amount.
- A retired room's bookings go on holding light. It has to be brought back to cancel one.
- Once the season is over, a room that holds light says what's left and what's held, and doesn't call it spare.
- A room's card shows today's bookings, earliest first.
- A room's page lists its plans for the year shown by first day, with the cancelled ones, and this year's page lists next year's too. It says how much is held in the year shown, rounded up. That isn't part of the light that's shown as used, waiting or left, or in the spreadsheet.
- The chart's line ahead skips rest days, and climbs by each day's held light. Of today's hours, it adds just the time that's left. Light that's held on a past day is added at today.
- Before a plan for this year is saved, its form shows the daily hours as they are and as they would be.
