// A room's bookings and rests, and the light that they hold.
import locale
import ../../share/budget { in_lux_hours }
import ../../share/schedule { Schedule }
import ../../src/plans { ShownPlan }
import ../../src/room_year { RoomYear }
import ./plan_forms { NewPlanDialog, PlanButtons, PlanKind }
import ./words

pub view RoomPlans(shown: RoomYear, is_conservator: Bool) {
  live may_plan = is_conservator and not shown.room.is_retired and shown.year == shown.today.year
  live held = in_lux_hours(shown.ledger.budget.held)
  var adding: PlanKind? = none

  <section id="plans">
    <header>
      <h2>"Plans"</h2>
      if @may_plan {
        <div class="row screen-only">
          for kind in PlanKind.all key kind {
            <button on.click={@adding = kind}>{kind.heading}</button>
          }
        </div>
      }
    </header>
    if @held > 0 {
      <p class="held">
        "{@held.with_noun("lux-hour is", "lux-hours are")} held for bookings in {shown.year}."
      </p>
    }
    if shown.plans.is_empty() {
      <p class="muted">"There are no bookings or rests."</p>
    } else {
      <ol class="list plans" tabindex="-1">
        for plan in shown.plans {
          <PlanRow plan={plan}>
            if @may_plan and not plan.is_cancelled {
              <PlanButtons room_id={shown.room.id} year={shown.year} plan={plan}/>
            }
          </PlanRow>
        }
      </ol>
    }
  </section>
  if @adding is some(kind) {
    <NewPlanDialog room_id={shown.room.id} year={shown.year} kind={kind} on.close={@adding = none}/>
  }
}

// As in "Sat, Mar 20, 2027 · 9:00 AM to 11:00 AM at 500 lux".
fn summary(schedule: Schedule) -> Text {
  days = if schedule.first_day == schedule.last_day {
    words.day_and_year(schedule.last_day)
  } else {
    "{words.day(schedule.first_day)} to {words.day_and_year(schedule.last_day)}"
  }

  booking = schedule.booking else return days
  "{days} · {words.spell(booking.spell())}"
}

view PlanRow(plan: ShownPlan, children: view()) {
  <li class.cancelled={plan.is_cancelled}>
    <div>
      <p class="row">
        <strong>{plan.details.title}</strong>
        <span class="badge">
          if plan.details.schedule.booking is none { "Rest" } else { "Booking" }
        </span>
        if plan.is_cancelled { <span class="badge muted">"Cancelled"</span> }
        if plan.awaits_sheet { <span class="badge warning">"Waiting for its sheet"</span> }
      </p>
      <p class="when">{summary(plan.details.schedule)}</p>
      <small>"Last changed by {plan.name}, {locale.date_time(plan.changed_at)}"</small>
    </div>
    children()
  </li>
}
