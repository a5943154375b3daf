# Reviews
The three bugs below have been fixed. So have the second review's first question, about a sheet that's dimmer than was booked, and its first smaller thing, about the average. The owner has settled the other questions as they stand, along with the one that was open in NOTES.md. README.md's limits list those that can let a room be overspent.

## January 9, 2027, at 8b3bd25
Two bugs were found, and neither changes the light or the hours of a room that's in use.

Unless a case says otherwise, the house opens every day from March 1 to 10, 2027, from 10:00 to 17:00. The Library was added on March 1, with a usual brightness of 100 lux and an allowance of 4,000 lux-hours. Sheets are at 100 lux.

### What was tried
- **On the built server:** 300 rooms of random sheets, bookings and rests, which agreed after a kill and a restart with a separate minute-by-minute model, with today's sheets and without them. Also a stranger's and a guide's calls, 16 bookings at once, a guide's 2,000 full sheets (the slowest reply took 0.4 s), a formula as a room's name in the spreadsheet, an earlier release's data, and a second server on the same data.
- **On the page:** a double press, a sheet that's corrected under an open Return dialog, two guides at one browser, forms left overnight, an invitation left for 100 days, huge and repeated reading ids, and odd names, numbers, years and searches.
- **Not tried:** damaged data files, a real mail relay, and a retirement that was saved without its date.

### Bugs
**1. A guide can take someone else's name by adding an invisible character.**
- Input: there's a guide called "ann". At /account, another guide changes his name to "ann" followed by U+2800, the blank Braille pattern, and hands in a sheet.
- Right answer: the name is refused. NOTES.md says that nobody can take a name that someone else has, and that names are the same if they differ only in invisible characters.
- What it did: it saved the name. In Chromium, Sheets shows his sheet as "ann", exactly like hers, and Review differs only by a wider space. "Conservator" and a second room called "Library" can be had in the same way.
- U+202E, the right-to-left override, followed by "nna" is saved too, and also shows as "ann". In Review it turns the rest of its line around, so that "usually 100 lux" reads "xul 001 yllausu".

**2. While a room is retired, its page says that no days are missing, in any year.**
- Input: on March 5, with no sheets handed in, the Library's page lists March 1 to 4 under "Open days without a sheet". Retire the room.
- Right answer: those four days are still listed. NOTES.md excuses only the days that a room spent wholly retired, and says that a retired room keeps its record.
- What it did: the list says "There are none.", beside 0 used and 4,000 left, so an incomplete record looks complete. Retiring the room in January 2028 likewise hides the ten missing days on its page for 2027. The days return if the room is brought back.

### For the owner to decide
Each of these was seen, and NOTES.md or README.md allows it or is silent. The first four can lead to a room being overspent.
1. **Should a booking be able to take the missing days' light?** On March 10, with nine days missing, a booking of all 4,000 lux-hours is saved. Once those days' sheets come in at the suggested 4 h, the room is 3,600 short.
2. **Should returning a day's only sheet raise the hours?** On March 2, a sheet of 10:00 to 17:00 for March 1 gives 3 h 30 min. Returning it gives 4 h, with nothing set aside, since the day now has only a missing day's share. If its times were right, keeping to 4 h ends at 4,300.
3. **Should a booking's own sheet stand for the whole day?** Filming is booked for March 1, 08:00 to 10:00 at 500 lux. On March 2 the card says 3 h and "1 day without a sheet". A sheet for just the filming clears the warning and gives 3 h 15 min, though nobody has reported the visiting hours. Any sheet for part of a day does the same.
4. **Should a guide be able to withdraw a sheet that has been returned?** March 1 has sheets for 10:00 to 11:00 and for 11:00 to 17:00. The second is accepted, and later returned with a query. Its guide withdraws it, and on March 2 the hours go from 3 h 30 min to 4 h 15 min. The conservator can't undo that.
5. **Should a conservator be able to close a returned sheet whose guide has left?** If that guide is disabled instead, the sheet can only be accepted. Its 600 lux-hours stay set aside, even if it was for the wrong room.
6. **Should the board ask for the time zone, as it does for the season?** Until it's set, the date is UTC's. At 17:00 on March 1 in California, the form offers March 2. A sheet of 4 h that's handed in like that leaves March 1 missing, and March 2 with "None left today".
7. **Should "Accept all" take a sheet that runs far past the visiting day?** One from 10:00 to 12:00 AM, an easy slip for noon, adds 1,400 lux-hours and is listed under "Nothing unusual".
8. **Should a look-alike letter make a different name?** A guide can be called "Conservator", with a Cyrillic "о".
9. **Should a leaver's invitation from an earlier release stay open?** After an upgrade, a conservator was disabled, and an invitation that they had sent still let a new conservator in.

The open question in NOTES.md stands too. An hour at just 101 lux today turns 4 h into 3 h 45 min.

### Smaller things
- A returned sheet's page says that it "doesn't count against the allowance", even while its time is set aside and is lowering the hours.
- After the season, the headline says "3,900 lux-hours to spare" for a room with nine days missing and 600 set aside.
- If today has a returned sheet and one that says that the shutters stayed closed, the card says both "2 h left today" and "Closed all day today".
- Sheets shows a date as "Mar 3, 2027", but a search for that, or for "Mar 3", finds nothing. Only "2027-03-03" does.
- In Review, an open Return dialog closes if another guide hands in an overlapping sheet. The reason is quoted on the page, but has to be entered again.

## January 9, 2027, at 6c8a3ee
A second look, at what the review above left out. One more bug was found, and it can lead to a room being overspent. The code is the same, so the findings above stand. The cases use the same house and Library.

### What was tried
- **Damaged data:** each file cut short, altered and removed, the log replaced while in use, and the folder reached through a link. The server kept every sheet or refused to start, unless its log was cut short after a kill. It then started with the sheets before the cut, and logged a warning.
- **Mail:** a relay on this machine that was down, slow or refused an address, a kill with mail queued, and missing or wrong settings.
- **Accounts:** two conservators demoting each other at once, inviting a member or a disabled invitee, inviting again after 40 days, ADMIN_EMAIL set to a leaver, a guide or an invitee, and a demotion with a private note on the screen.
- **In Chromium, by key and pointer:** the season, time zone, booking, sheet and correction forms, a double press on "Accept all" with more sheets behind it, a held Enter, Back after signing out, eight languages, dark mode, the board's print layout, and the longest names at phone widths.
- **Also:** a lost reply followed by a restart or an edit, a retirement that was saved without its date, and 48,000 sheets in 80 rooms (the slowest query took 0.3 s).
- **Not tried:** a relay with TLS or a login, a full disk, restoring a backup, and any other browser.

### Bugs
**1. Returning a room's first sheet can take other days off its missing list, and give their light away.**
- Input: the Library is added on March 5, partway through the season. A guide starts on the backlog, and hands in 10:00 to 14:00 for March 1. March 2, 3 and 4 are now missing, and the hours are 4 h. The conservator returns that sheet.
- Right answer: those three days are still missing, and the hours are still 4 h. NOTES.md lists days as missing "from the day that the room was added or its first sheet that year", and each keeps its share until it has a sheet. The returned sheet is still the room's first, since NOTES.md discounts only its reading, and nothing has changed about the other three days.
- What it did: "Open days without a sheet" says "There are none.", and the hours rise to 6 h, though 400 lux-hours are set aside for that very sheet. It's the same if the sheet was accepted first. Guides who kept to 6 h each day ended 1,200 lux-hours over, once the backlog came in at 4 h a day.
- If "first sheet" was meant as the first that's waiting or accepted, NOTES.md should say so, and this becomes a question for the owner.

### For the owner to decide
Each of these was seen, and NOTES.md or README.md allows it or is silent. The first four can lead to a room being overspent.
1. **Should an ordinary sheet release a much brighter booking?** Filming is booked for March 1, 11:00 to 13:00 at 1,000 lux, which leaves 2 h a day. A guide hands in 10:00 to 13:00 at the usual 100 lux. All 2,000 held lux-hours are freed, and on March 2 the hours are 4 h. Review lists the sheet under "Nothing unusual" and doesn't mention the booking, which no longer waits for a sheet. If the lamps were as bright as booked, keeping to 4 h ends at 5,700.
2. **Should a room that's added partway through the season be offered its whole allowance?** Added on March 6, the Library gets 7 h, and nothing says that five open days went unrecorded. Every room is in this position when a house starts using the app in mid-season.
3. **Should a change to the season apply to days that are past?** On March 8, with seven days missing, the hours are 4 h. The conservator changes to opening on Monday to Wednesday, which leaves the same three days to come. March 4 to 7 stop being missing, and the hours rise to 6 h 30 min, with no warning. A rest over past days clears them too.
4. **Should a change to the usual brightness be recorded, as an allowance's is?** A slip from 100 lux to 10 turns 4 h into 7 h. It needs no reason, and the room's page doesn't say who changed it or what it was.
5. **Should "Accept all" take a sheet for a room that's short for its bookings?** With all 4,000 lux-hours booked, the hours are zero. A sheet of 10:00 to 17:00 at 200 lux leaves the room 1,400 short, and is listed under "Nothing unusual".
6. **Should a conservator be told when an invitation can't be delivered?** If the relay refuses the address, only the server's log says so. People goes on listing them as invited.

### Smaller things
- A booking's readings count toward the room's average. After two hours' filming at the 500 lux that was booked, and three at the usual 100, the card warns that "the light will run out sooner than these hours suggest", though the hours allow for all of it.
- A number in a search of Sheets also matches the date, so "Room 1 ann" finds Ann's January sheets for Room 0 to Room 14 alike.
- "They stayed closed" is next to "Add a reading", and wipes the readings that were typed, with no way back.
- Very long names with no spaces run over the neighboring cards in Review, and make a room's page and the Hand in form scroll sideways.
