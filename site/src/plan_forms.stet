// The conservator's forms for a booking or a rest. Each is given this `year`.
import calls { Seen }
import editing { Draft }
import widgets/dialog
import ../../share/budget { Budget }
import ../../share/schedule { Schedule }
import ../../src/plan { PlanDetails }
import ../../src/plans { ShownPlan }
import ../../src/register { Version }
import ./layout { DialogButtons, Field }
import ./words

pub table PlanKind | heading: Str    | hint: Str {
  booking          | "Book light"    | "Its light is held from the allowance until a sheet covers those times."
  rest             | "Rest the room" | "The shutters stay closed to visitors, and those days need no sheet."
}

pub view NewPlanDialog(room_id: Str, year: Int, kind: PlanKind, on.close) {
  var draft = Draft<PlanDetails>.blank().preset((edit new) => {
    if kind is :booking { new.schedule.booking.id.set(0) }
    new.schedule.booking.switch(kind is :booking)
  })

  <dialog.Dialog aria-label={kind.heading} on.close={on.close()}>
    <h2>{kind.heading}</h2>
    <p class="muted">{kind.hint}</p>
    <form
      edits={edit @draft}
      key={(room_id, kind)}
      on.submit={
        _ = await Server.plans.make(room_id, form)
        form.reset()
        await on.close()
      }
    >
      <PlanFields draft={edit @draft} room_id={room_id} year={year}/>
      <DialogButtons label="Save" on.cancel={on.close()}/>
    </form>
  </dialog.Dialog>
}

pub view PlanButtons(room_id: Str, year: Int, plan: ShownPlan) {
  live decision = calls.deciding_on(Version { id: plan.id, revision: plan.revision })
  var is_changing = false

  <div class="row screen-only">
    <button class="small" aria-label="Change {plan.details.title}" on.click={@is_changing = true}>
      "Change…"
    </button>
    <button
      class="small ghost"
      aria-label="Cancel {plan.details.title}"
      on.click={
        if await dialog.confirm(
          "Cancel “{plan.details.title}”?",
          detail: "It will stay in the list, but count for nothing. This can't be undone.",
          accept: "Cancel the plan",
          decline: "Keep it",
          is_destructive: true,
        ) {
          await Server.plans.cancel(@decision.seen)
        }
      }
    >
      "Cancel…"
    </button>
  </div>
  if @is_changing {
    <ChangePlanDialog room_id={room_id} year={year} plan={plan} on.close={@is_changing = false}/>
  }
}

view ChangePlanDialog(room_id: Str, year: Int, plan: ShownPlan, on.close) {
  var draft = Draft.of(plan.details)

  <dialog.Dialog aria-label="Change the plan" on.close={on.close()}>
    <h2>"Change the plan"</h2>
    <form
      edits={edit @draft}
      key={plan.id}
      on.submit={
        // allow(unchecked-edit): The form's Edit stops a press after a refresh has changed the plan.
        await Server.plans.change(Seen.of(Version { id: plan.id, revision: plan.revision }), form)
        await on.close()
      }
    >
      <PlanFields draft={edit @draft} room_id={room_id} year={year} plan={plan}/>
      <DialogButtons label="Save" on.cancel={on.close()}/>
    </form>
  </dialog.Dialog>
}

// `plan` is the one that's being changed, if any.
view PlanFields(edit draft: Draft<PlanDetails>, room_id: Str, year: Int, plan: ShownPlan? = none) {
  <Field label="Title" value={edit @draft.title} required autofocus/>
  <div class="fields">
    <Field label="First day" type="date" value={edit @draft.schedule.first_day} required/>
    <Field label="Last day" type="date" value={edit @draft.schedule.last_day} required/>
  </div>
  if @draft.schedule.booking.is_on() {
    <div class="fields">
      <Field
        label="Shutters open"
        type="time"
        value={edit @draft.schedule.booking.opened}
        required
      />
      <Field
        label="Shutters close"
        type="time"
        value={edit @draft.schedule.booking.closed}
        required
      />
    </div>
    <Field
      label="Expected brightness, in lux"
      inputmode="numeric"
      value={edit @draft.schedule.booking.lux}
      required
    />
  }
  if @draft.schedule.value() is some(schedule)
      and (schedule.year() == year or plan?.details.schedule.year() == year) {
    <HoursPreview room_id={room_id} id={plan?.id else ""} schedule={schedule}/>
  }
}

fn hours(budget: Budget) -> Text {
  words.duration(budget.daily_minutes() else return "no open days left")
}

view HoursPreview(room_id: Str, id: Str, schedule: Schedule) {
  live preview = Server.plans.preview(room_id, id, schedule)

  <p class="alert preview" role="status">
    if @preview is some(budgets) {
      "Daily hours: {hours(budgets.before)} now, and {hours(budgets.after)} once this is saved."
    } else {
      "Working out the daily hours…"
    }
  </p>
}
