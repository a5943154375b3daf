// The conservator's pile of waiting sheets.
import calls
import widgets/toasts
import ../../src/register { Version }
import ../../src/review { WaitingSheet }
import ./brightness
import ./day_strip { DayStrip }
import ./layout { Shell }
import ./sheet_buttons { SheetButtons }
import ./words

// A reason to read a sheet before accepting it.
table Caution | label: Str {
  earlier     | "For an earlier year"
  glaring     | "Over twice the usual brightness"
  dimmer      | "Dimmer than booked"
  overlap     | "Overlaps another sheet"
  overspent   | "Room is over its allowance"
  resting     | "Room was resting"
  note        | "Has a note"
  corrected   | "Corrected"
}

fn applies(caution: Caution, waiting: WaitingSheet) -> Bool {
  spells = waiting.sheet.report.spells()
  match caution {
    :earlier => waiting.is_for_earlier_year
    :glaring => spells.any(spell => brightness.shade(spell.lux, waiting.usual_lux) is :glaring)
    :dimmer => not waiting.dimmer_than.is_empty()
    :overlap => waiting.others
      .flat_map(it => it.report.spells())
      .any(other => spells.any(spell => spell.overlaps(other)))
    :overspent => waiting.is_overspent and not spells.is_empty()
    :resting => waiting.breaks_rest
    :note => not waiting.notes.is_empty()
    :corrected => waiting.sheet.revision > 1
  }
}

fn cautions(waiting: WaitingSheet) -> List<Caution> {
  Caution.all.filter(it => applies(it, waiting))
}

view ReviewScreen() at "/review" in Shell {
  live pile = await Server.review.pile()
  live flagged = @pile.oldest.filter(it => not cautions(it).is_empty())
  live routine = @pile.oldest.filter(it => cautions(it).is_empty())

  <title>"Review"</title>
  <hgroup>
    <h1>"Review"</h1>
    <p>
      "{@pile.count.with_noun("sheet is", "sheets are")} waiting."
      if @pile.count > @pile.oldest.size { " These are the oldest {@pile.oldest.size}." }
    </p>
  </hgroup>
  if @pile.count == 0 {
    <p class="empty">"Sheets will appear here as the guides hand them in."</p>
  }
  if not @flagged.is_empty() {
    <section id="flagged">
      <h2>"Worth a closer look"</h2>
      <Cards sheets={@flagged}/>
    </section>
  }
  if not @routine.is_empty() { <Routine sheets={@routine}/> }
}

view Routine(sheets: List<WaitingSheet>) {
  live decision =
    calls.deciding_on(sheets.map(it => Version { id: it.sheet.id, revision: it.sheet.revision }))

  <section id="routine">
    <header>
      <h2>"Nothing unusual"</h2>
      if sheets.size > 1 {
        <button
          class="primary"
          on.click={
            count = await Server.review.accept_all(@decision.seen)
            toasts.show("{count} sheets have been accepted.", kind: :success)
          }
        >
          "Accept all {sheets.size}"
        </button>
      }
    </header>
    <Cards sheets={sheets}/>
  </section>
}

view Cards(sheets: List<WaitingSheet>) {
  <ul class="cards" tabindex="-1">
    for waiting in sheets key waiting.sheet.id { <Card waiting={waiting}/> }
  </ul>
}

view Card(waiting: WaitingSheet) {
  live sheet = waiting.sheet
  live spells = @sheet.report.spells()

  <li class="card stack">
    <div>
      <h3><a href="/sheets/{@sheet.id}">{@sheet.room}</a></h3>
      <small class="muted">
        "{words.day_and_year(@sheet.report.date)} · {@sheet.guide} · usually {words.lux(waiting.usual_lux)}"
      </small>
    </div>
    if not cautions(waiting).is_empty() {
      <div class="row">
        for caution in cautions(waiting) key caution {
          <span class="badge warning">{caution.label}</span>
        }
      </div>
    }
    <DayStrip
      label="This sheet"
      spells={@spells}
      others={waiting.others}
      usual_lux={waiting.usual_lux}
    />
    <ul class="spells">
      for i, spell in @spells key i { <li>{words.spell(spell)}</li> }
      if @spells.is_empty() { <li>"The shutters stayed closed all day."</li> }
    </ul>
    if not waiting.dimmer_than.is_empty() {
      <ul class="booked" aria-label="Brighter bookings">
        for booking in waiting.dimmer_than {
          <li><strong>{booking.title}</strong>", booked for {words.spell(booking.spell)}"</li>
        }
      </ul>
    }
    for i, note in waiting.notes key i { <blockquote class="remark">{note}</blockquote> }
    <footer>
      <p class="adds">"Adds {words.light(waiting.adds)}"</p>
      <SheetButtons sheet={@sheet} steps={[:accept, :send_back]}/>
    </footer>
  </li>
}
