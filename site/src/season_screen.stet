// The days on which the house opens. Guides see the calendar, and a conservator can change it.
import editing { Draft }
import locale
import time
import widgets/combobox
import widgets/toasts
import ../../share/season { Season, Weekday }
import ../../src/account
import ../../src/calendar { CalendarYear }
import ./layout { Field, Shell, YearLinks }
import ./year_calendar { YearCalendar }

view SeasonScreen(year: time.Year? = none) at "/season" in Shell {
  live me = await Server.account.me()
  live shown = await Server.calendar.of_year(year)

  <title>"The {@shown.year} season"</title>
  <header>
    <hgroup>
      <h1>"The {@shown.year} season"</h1>
      <p>"What's left of each room's allowance is shared among the open days that are left."</p>
    </hgroup>
    <YearLinks path="/season" years={@shown.years} current={@shown.year}/>
  </header>
  if not @shown.is_set {
    <p class="alert warning">"This season hasn't been set yet, so every day counts as open."</p>
  }
  if @me.is_conservator {
    <SeasonForm shown={@shown} key={@shown.year}/>
    <section>
      <h2>"The house's clock"</h2>
      <p class="muted">"This decides when one day ends and the next begins."</p>
      <TimeZone/>
    </section>
  } else {
    <YearCalendar season={@shown.season} today={@shown.today}/>
  }
}

view SeasonForm(shown: CalendarYear) {
  var draft = Draft.of(shown.season)

  <form
    class="season-form"
    edits={edit @draft}
    key={shown.year}
    on.submit={
      await Server.calendar.set_season(shown.year, form)
      toasts.show("The season has been saved.", kind: :success)
    }
  >
    <div class="card stack">
      <div class="fields">
        <Field label="First day" type="date" value={edit @draft.first_day} required/>
        <Field label="Last day" type="date" value={edit @draft.last_day} required/>
        <Field label="Doors open" type="time" value={edit @draft.doors_open} required/>
        <Field label="Doors close" type="time" value={edit @draft.doors_close} required/>
      </div>
      <fieldset>
        <legend>"Open on"</legend>
        <div class="row">
          for i, weekday in Weekday.all key i {
            <label>
              <input type="checkbox" value={weekday} checked={edit @draft.weekdays}/>
              {locale.weekday_name(i + 1)}
            </label>
          }
        </div>
      </fieldset>
      <div class="row">
        <button class="primary">"Save the season"</button>
        <p class="muted">
          "For a bank holiday or a private event, press its day below before you save."
        </p>
      </div>
    </div>
    if @draft.value() is some(season) and season.first_day.year == shown.year {
      <YearCalendar
        season={season}
        today={shown.today}
        is_editable={true}
        on.press={@draft.exceptions.set(season.exceptions_switching(value))}
      />
    }
  </form>
}

view TimeZone() {
  live saved = Server.calendar.time_zone()

  if @saved is some(name) { <TimeZoneForm name={name}/> }
}

view TimeZoneForm(name: Text) {
  var draft = Draft.of(some(name))
  var search = ""
  live found = Server.calendar.time_zones(@search)

  <form
    class="row time-zone-form"
    edits={edit @draft}
    key="time zone"
    on.submit={
      await Server.calendar.set_time_zone(form)
      toasts.show("The time zone has been saved.", kind: :success)
    }
  >
    <combobox.SelectField
      aria-label="Time zone"
      value={edit @draft}
      saved={zone_option(name)}
      options={@found.map(names => names.map(zone_option))}
      on.search={@search = value}
      required
    />
    <button>"Save the time zone"</button>
  </form>
}

fn zone_option(name: Text) -> combobox.Option {
  combobox.Option { value: name, label: name.replace("_", " ") }
}
