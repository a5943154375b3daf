// One sheet with its history, and the screen where its guide corrects it.
import editing { Draft }
import locale
import router
import widgets/toasts
import ../../share/report { Step }
import ../../src/register { ShownEvent }
import ../../src/rooms
import ../../src/sheets
import ./day_strip { DayStrip }
import ./layout { Shell }
import ./sheet_buttons { SheetButtons, StatusBadge }
import ./sheet_form { SheetFields }
import ./words

view SheetScreen(id: Text) at "/sheets/{id}" in Shell {
  live page = await Server.register.one(id)
  live sheet = @page.sheet
  live spells = @sheet.report.spells()

  <title>"{@sheet.room}, {words.day_and_year(@sheet.report.date)}"</title>
  <header>
    <hgroup>
      <h1><a href="/rooms/{@sheet.report.room_id}">{@sheet.room}</a></h1>
      <p>
        "{@sheet.guide}'s sheet for {locale.date(@sheet.report.date, :full)} "
        <StatusBadge status={@sheet.status}/>
      </p>
    </hgroup>
    <SheetButtons sheet={@sheet} steps={@page.steps}/>
  </header>
  <div class="columns">
    <section class="wide">
      <h2>"Readings"</h2>
      <ul class="list readings">
        for i, spell in @spells key i {
          <li><div>{words.spell(spell)}</div>{words.duration(spell.minutes())}</li>
        }
        if @spells.is_empty() { <li>"The shutters stayed closed all day."</li> }
      </ul>
      <DayStrip
        label="This sheet"
        spells={@spells}
        others={@page.others}
        usual_lux={@page.usual_lux}
      />
      if not @sheet.status.counts() {
        <p class="muted">
          "A sheet that's been {@sheet.status.name} doesn't count against the allowance."
        </p>
      }
    </section>
    if not @page.history.is_empty() {
      <section>
        <h2>"History"</h2>
        <ol class="list history">
          for i, event in @page.history key i { <EventRow event={event}/> }
        </ol>
      </section>
    }
  </div>
}

table past_tense(step: Step) -> Str {
  :hand_in   => "Handed in"
  :correct   => "Corrected"
  :withdraw  => "Withdrawn"
  :accept    => "Accepted"
  :send_back => "Returned"
}

view EventRow(event: ShownEvent) {
  <li>
    <div>
      <p>"{past_tense(event.step)} by {event.name}"</p>
      <small>{locale.date_time(event.at)}</small>
      if not event.remark.is_blank() { <blockquote class="remark">{event.remark}</blockquote> }
    </div>
  </li>
}

view CorrectionScreen(id: Text) at "/sheets/{id}/correct" in Shell {
  live page = await Server.register.one(id)
  live all_rooms = await Server.rooms.list()
  var draft = Draft.of(@page.sheet.report)

  <title>"Correct a sheet"</title>
  <h1>"Correct a sheet"</h1>
  if @page.history.last() is some(last) and last.step is :send_back {
    <p class="alert warning">"{last.name} returned this: “{last.remark}”"</p>
  }
  <form
    class="sheet-form"
    edits={edit @draft}
    key={id}
    on.submit={
      await Server.sheets.correct(id, form)
      form.reset()
      toasts.show("Thank you. Your sheet is back with the conservator.", kind: :success)
      router.push("/sheets/{id}")
    }
  >
    <SheetFields draft={edit @draft} all_rooms={@all_rooms} sheet_id={id}>
      <button class="primary">"Hand it in again"</button>
      <button type="button" on.click={router.push("/sheets/{id}")}>"Cancel"</button>
    </SheetFields>
  </form>
}
