// A sheet and its history, as they're saved.
import time
import server/store
import ../share/report { Report, Status, Step }
import ./room { Remark }

// `revision` goes up with each step, and is the key of that step's Event.
pub data Sheet { report: Report, guide_id: Text, status: Status, revision: Int }

pub data SheetIndexes {
  room_day: store.Index<(Text, time.Date)>,
  waiting: store.Index<time.Date>,
  returned_to: store.Index<Text>,
  returned_in: store.Index<(Text, Int)>,  // the room's id, and the year

  // These two are for limits.stet. Each begins with the guide's id.
  guides_waiting: store.Index<(Text, Text, time.Date)>,  // then the room's, and the day
  guides_unaccepted: store.Index<(Text, Int)>,           // then the year
}

pub SheetIndexes is store.Indexes<Text, Sheet> {
  fn add_keys(edit self, _id: Text, sheet: Sheet) {
    Report { room_id, date, .. } = sheet.report
    @room_day.add((room_id, date))
    if sheet.status is :waiting {
      @waiting.add(date)
      @guides_waiting.add((sheet.guide_id, room_id, date))
    }

    if sheet.status is :returned {
      @returned_to.add(sheet.guide_id)
      @returned_in.add((room_id, date.year))
    }

    if sheet.status is not :accepted { @guides_unaccepted.add((sheet.guide_id, date.year)) }
  }
}

// `remark` is the guide's note, or the conservator's reason for returning the sheet.
pub data Event { step: Step, user_id: Text, at: Moment, remark: Remark }
