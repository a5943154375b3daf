// A sheet and its history, as they're saved.
import time
import server/store
import ../share/report { Report, Status, Step }
import ./room { Remark }

// `revision` goes up with each step, and is the key of that step's Event.
pub data Sheet { report: Report, guide_id: Text, status: Status, revision: Int }

pub data SheetIndexes {
  room_day: store.Index<(Text, time.Date)>,
  waiting: store.Index<time.Date>,
  returned_to: store.Index<Text>,
}

pub SheetIndexes is store.Indexes<Text, Sheet> {
  fn add_keys(edit self, _id: Text, sheet: Sheet) {
    @room_day.add((sheet.report.room_id, sheet.report.date))
    if sheet.status is :waiting { @waiting.add(sheet.report.date) }
    if sheet.status is :returned { @returned_to.add(sheet.guide_id) }
  }
}

// `remark` is the guide's note, or the conservator's reason for returning the sheet.
pub data Event { step: Step, user_id: Text, at: Moment, remark: Remark }
