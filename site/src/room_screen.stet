// One room's year: what it has used, and how its daily hours come about.
import locale
import time { Date }
import ../../share/budget { Budget, in_lux_hours, TodaysSheets }
import ../../src/account
import ../../src/room_year { ShownAllowance }
import ./layout { Shell, YearLinks }
import ./ration { DailyHours, ShutteredWindow }
import ./room_charts { MonthTable, RoomCharts }
import ./room_forms { RoomMenu }
import ./room_plans { RoomPlans }
import ./standing { Standing }
import ./words

view RoomScreen(id: Text, year: time.Year? = none) at "/rooms/{id}" in Shell {
  live me = await Server.account.me()
  live shown = await Server.room_year.get(id, year)
  live room = @shown.room

  <title>{@room.details.name}</title>
  <header>
    <hgroup>
      <h1>{@room.details.name}</h1>
      <p>{@room.details.fabrics}</p>
    </hgroup>
    <div class="row screen-only">
      if @shown.years.size > 1 {
        <YearLinks path="/rooms/{id}" years={@shown.years} current={@shown.year}/>
      }
      if @me.is_conservator { <RoomMenu room={@room}/> }
      if not @room.is_retired {
        <a class="button primary" href="/hand-in?room={id}">"Hand in a sheet"</a>
      }
    </div>
  </header>
  if @room.is_retired {
    <p class="alert">
      "This room has been retired. Its record is kept, but it takes no more sheets."
    </p>
  } else if @shown.year == @shown.today.year {
    <Advice
      standing={Standing.of(@shown.ledger.budget, @shown.ledger.is_resting)}
      budget={@shown.ledger.budget}
      measured_lux={@shown.measured_lux}
      leaves_out_bookings={@shown.leaves_out_bookings}
    />
  }
  <Figures budget={@shown.ledger.budget} year={@shown.year}/>
  <RoomPlans shown={@shown} is_conservator={@me.is_conservator}/>
  <RoomCharts shown={@shown} key={@shown.year}/>
  <div class="columns">
    <MonthTable shown={@shown}/>
    <MissingDays room_id={id} dates={@shown.ledger.missing_days} is_retired={@room.is_retired}/>
    <Allowances allowances={@shown.allowances}/>
  </div>
}

view Advice(standing: Standing, budget: Budget, measured_lux: Int?, leaves_out_bookings: Bool) {
  <div class="card advice">
    <ShutteredWindow open_share={ration.open_share(standing, budget)}/>
    <DailyHours standing={standing} budget={budget}/>
    <div class="working">
      match standing {
        :open(minutes) => <Working budget={budget} minutes={minutes}/>
        :shut => <Working budget={budget} minutes={0}/>
        :resting(some(minutes)) => <Working budget={budget} minutes={minutes} is_resting={true}/>
        :resting(none) | :season_over | :over(_, _) => {}
      }
      if budget.set_aside() > 0 {
        <p class="set-aside">
          "{in_lux_hours(budget.set_aside()).with_noun("lux-hour is", "lux-hours are")} set aside for returned sheets."
        </p>
      }
      if measured_lux is some(lux) {
        is_brighter = ration.runs_brighter(standing, budget, lux)
        <p class.warning={is_brighter}>
          "This year's accepted readings average {words.lux(lux)}."
          if is_brighter {
            " That's brighter than the usual figure, so the light will run out sooner than these hours suggest."
          }
        </p>
      }
      if leaves_out_bookings {
        <p>
          if measured_lux is none {
            "Booked times are left out, so there's nothing to average yet."
          } else {
            "Booked times are left out of that average."
          }
        </p>
      }
    </div>
  </div>
}

// How the daily hours of `minutes` come about.
view Working(budget: Budget, minutes: Int, is_resting: Bool = false) {
  live morning = budget.without_todays_sheets()
  live morning_minutes = @morning.daily_minutes() else panic("it has the same days left")
  live is_cut = minutes < @morning_minutes

  <p>
    if is_resting { "After its rest it has {words.duration(minutes)} a day. " }
    if @is_cut {
      "Without today's sheets it would have {words.duration(@morning_minutes)} a day. That's "
    } else if budget.today != TodaysSheets {} {
      "Leaving out today's sheets, that's "
    } else {
      "That's "
    }
    "the {words.lux_hours(@morning.figures().left)} left, "
    if @morning.held > 0 {
      "less the {in_lux_hours(@morning.held).with_commas()} held for bookings, "
    }
    if @morning.set_aside() > 0 {
      if budget.today.minutes_returned > 0 {
        "less the {in_lux_hours(@morning.set_aside()).with_commas()} set aside for other days, "
      } else {
        "less what's set aside, "
      }
    }
    "shared over {budget.days_left.with_noun("open day", "open days")} "
    if budget.days_missing > 0 { "and the {budget.days_missing} without a sheet, " }
    "at {words.lux(budget.usual_lux)}, "
    if @morning_minutes == budget.visiting_minutes {
      "with enough to open for as long as the house does."
    } else {
      "and rounded down to a quarter of an hour."
    }
  </p>
  if @is_cut {
    <p>
      "With today's sheets, that would overspend the allowance, so the hours are cut to the most that won't."
    </p>
  }
  if budget.today.minutes_spent > 0 and minutes > 0 {
    <p>
      "Today's sheets have {words.duration(budget.today.minutes_spent)} that isn't booked, which comes off today's hours."
    </p>
  }
}

view Figures(budget: Budget, year: Int) {
  live figures = budget.figures()

  <dl class="stats">
    <Figure label="Allowance for {year}" amount={budget.allowance}/>
    <Figure label="Used" amount={@figures.used}/>
    <Figure label="Waiting for review" amount={@figures.waiting}/>
    <Figure
      label={if @figures.left < 0 { "Overspent" } else { "Left" }}
      amount={@figures.left.abs()}
      class.danger={@figures.left < 0}
    />
  </dl>
}

view Figure(label: Str, amount: Int, ...dd) {
  <div><dt>{label}</dt><dd ...>{amount.with_commas()}</dd><dd class="muted">"lux-hours"</dd></div>
}

const most_days_shown = 24

view MissingDays(room_id: Str, dates: List<Date>, is_retired: Bool) {
  <section>
    <h2>"Open days without a sheet"</h2>
    if dates.is_empty() {
      <p class="muted">"There are none."</p>
    } else {
      <p class="muted">
        "Any light on these days hasn't been counted. "
        if is_retired {
          "This room is retired, so bring it back first to hand in their sheets."
        } else {
          "Choose one to hand in its sheet."
        }
      </p>
      <div class="row missing-days">
        for date in dates[max(0, dates.size - most_days_shown)..].reversed() key date {
          if is_retired {
            <span class="badge">{words.day(date)}</span>
          } else {
            <a class="button small" href="/hand-in?room={room_id}&date={date}">{words.day(date)}</a>
          }
        }
        if dates.size > most_days_shown {
          <span class="muted">"and {dates.size - most_days_shown} earlier"</span>
        }
      </div>
    }
  </section>
}

view Allowances(allowances: List<ShownAllowance>) {
  <section>
    <h2>"The allowance's history"</h2>
    <ol class="list allowances">
      for i, allowance in allowances key i {
        <li>
          <div>
            <p>"{words.lux_hours(allowance.lux_hours)} a year"</p>
            <small>"{allowance.name}, {locale.date(allowance.set_on)}"</small>
            if not allowance.reason.is_empty() {
              <blockquote class="remark">{allowance.reason}</blockquote>
            }
          </div>
        </li>
      }
    </ol>
  </section>
}
