// How much one guide can store before a conservator has seen it. Every screen adds up the sheets
// afresh, so without these limits one account could stop them loading for the whole house.
import server/saved_state { Tx }
import ./sheet { Sheet }
import ./state { State }

const most_waiting_for_a_day = 24
const most_unaccepted_for_a_year = 2_000
const most_steps = 50

// An honest guide could reach a limit, so these rules have messages, and no mutation checks them.
// Each looks only at a step that adds to its count, so someone who is over can still put things
// right.
pub fn guard(before: State, after: State, edit tx: Tx) {
  fits_day = all_handed_in(before, after, sheet => {
    key = (sheet.guide_id, sheet.report.room_id, sheet.report.date)
    count = after.sheets.count_by(it => it.guides_waiting, key)
    count <= max(most_waiting_for_a_day, before.sheets.count_by(it => it.guides_waiting, key))
  })

  tx.guard_rule(
    "a guide has only so many sheets waiting for one room and day",
    fits_day,
    message: "You have 24 sheets waiting for that room and day. Add your readings to one of those.",
  )

  fits_year = all_handed_in(before, after, sheet => {
    key = (sheet.guide_id, Int(sheet.report.date.year))
    count = after.sheets.count_by(it => it.guides_unaccepted, key)
    count
      <= max(most_unaccepted_for_a_year, before.sheets.count_by(it => it.guides_unaccepted, key))
  })

  tx.guard_rule(
    "a guide has only so many sheets for a year that haven't been accepted",
    fits_year,
    message: "You have 2,000 sheets for that year that haven't been accepted. Ask the conservator.",
  )

  tx.guard_rule(
    "a sheet is only corrected so many times",
    all_handed_in(before, after, sheet => sheet.revision <= most_steps),
    message: "This sheet has been changed too often. Withdraw it, and hand in a new one.",
  )
}

// Tests each sheet that has just been handed in or corrected.
fn all_handed_in(before: State, after: State, fits: fn(Sheet) -> Bool) -> Bool {
  after.sheets.all_changes(before.sheets, (_, _, new_sheet) => {
    sheet = new_sheet else return true
    sheet.status is not :waiting or fits(sheet)
  })
}
