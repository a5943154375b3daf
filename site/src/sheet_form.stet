// The screen for handing in a sheet, and the fields that it shares with a correction.
import editing { Draft }
import icons { Icon }
import router
import time { Date }
import widgets/toasts
import ../../share/report { Reading, Report }
import ../../src/calendar
import ../../src/register
import ../../src/rooms { ListedRoom }
import ../../src/sheets
import ./day_strip { DayStrip }
import ./layout { Field, Shell }
import ./words

view HandInScreen(room: Text = "", date: Date? = none) at "/hand-in" in Shell {
  live all_rooms = await Server.rooms.list()
  live this_year = await Server.calendar.of_year(none)
  var draft = Draft<Report>.blank().preset((edit new) => {
    if @all_rooms.any(it => it.id == room and not it.is_retired) { new.room_id.set(room) }
    new.date.set(date else @this_year.today)
    new.readings.add().id.set(0)
  })

  <title>"Hand in a sheet"</title>
  <hgroup>
    <h1>"Hand in a sheet"</h1>
    <p>"Say when the shutters were open, and what the meter read."</p>
  </hgroup>
  <form
    class="sheet-form"
    edits={edit @draft}
    key={(room, date)}
    on.submit={
      _ = await Server.sheets.hand_in(form)
      form.reset()
      toasts.show("Thank you. Your sheet is with the conservator.", kind: :success)
      router.push("/")
    }
  >
    <SheetFields draft={edit @draft} all_rooms={@all_rooms}>
      <button class="primary">"Hand it in"</button>
    </SheetFields>
  </form>
}

// `sheet_id` is that of the sheet that's being corrected, if any. `children` are the buttons.
pub view SheetFields(
  edit draft: Draft<Report>,
  all_rooms: List<ListedRoom>,
  sheet_id: Str = "",
  children: view(),
) {
  live room_id = @draft.room_id.text()

  <div class="card stack">
    <div class="fields">
      <div>
        <label>
          "Room"
          <select value={edit @draft.room_id} required>
            <option value="">"Choose a room"</option>
            for room in all_rooms if not room.is_retired or room.id == @room_id {
              <option value={room.id}>{room.details.name}</option>
            }
          </select>
        </label>
      </div>
      <Field label="Day" type="date" value={edit @draft.date} required/>
    </div>
    <Readings draft={edit @draft}/>
    <div>
      <label>"Note for the conservator (optional)" <textarea name="note"></textarea></label>
    </div>
    <div class="row">children()</div>
  </div>
  <aside class="stack">
    <h2>"How the day counts"</h2>
    if all_rooms.first_where(it => it.id == @room_id) is some(room)
        and @draft.date.value() is some(date) {
      <Preview
        room={room}
        date={date}
        sheet_id={sheet_id}
        readings={@draft.readings.filter_map(it => it.value())}
      />
    } else {
      <p class="muted">"Choose a room and a day to see what others have reported."</p>
    }
  </aside>
}

view Readings(edit draft: Draft<Report>) {
  <div class="stack">
    for i, _ in @draft.readings {
      <div class="reading" role="group" aria-label="Reading {i + 1}">
        <Field label="Opened" type="time" value={edit @draft.readings[i].opened} required/>
        <Field label="Closed" type="time" value={edit @draft.readings[i].closed} required/>
        <Field label="Lux" inputmode="numeric" value={edit @draft.readings[i].lux} required/>
        <button
          type="button"
          class="ghost icon"
          aria-label="Remove reading {i + 1}"
          on.click={_ = @draft.readings.remove(i)}
        >
          <Icon name={icons.x}/>
        </button>
      </div>
    }
    if @draft.readings.is_empty() {
      <p class="alert">"This sheet says that the shutters stayed closed all day."</p>
    }
    <div class="row">
      <button type="button" on.click={add_reading()}>
        <Icon name={icons.plus}/>"Add a reading"
      </button>
      if not @draft.readings.is_empty() {
        <button type="button" class="ghost" on.click={@draft.readings.set([])}>
          "They stayed closed"
        </button>
      }
    </div>
  </div>

  // A new reading usually takes over where the last one ended.
  fn add_reading() {
    last_closed = @draft.readings.last()?.closed.value()
    edit added = @draft.readings.add()
    added.id.set(Random.below(1 << 50))
    if last_closed is some(closed) { added.opened.set(closed) }
  }
}

view Preview(room: ListedRoom, date: Date, sheet_id: Str, readings: List<Reading>) {
  live counted = Server.register.on_day(room.id, date)
  live others = (@counted else []).filter(other => other.id != sheet_id)

  <DayStrip
    label="This sheet"
    spells={readings.map(it => it.spell())}
    others={@others}
    usual_lux={room.details.usual_lux}
  />
  <p class="muted">
    "This room usually reads {words.lux(room.details.usual_lux)}. "
    "Where times overlap, those minutes count once, at the brighter reading."
  </p>
}
