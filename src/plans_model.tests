// Plays generated plans and sheets on the real server and on plain lists, an hour at a time. The
// model is written from NOTES.md, so don't have it call the program's code.
import server/scenarios { kill, start }
import ./helpers {
  accept_as, booking, hand_in_as, library_on_march, march, rest, return_as, TestRoom,
}
import ./main { play }
import ./plan { PlanDetails }
import ./plans

// The season is March 1 to 10, and the room has 4,000 lux-hours at 100 lux.
const today = 4

// These choose from the lists below, which are short so that plans and sheets often overlap.
type Pick = Int where 0 <= it <= 3
const runs: [(Int, Int)] = [(2, 2), (1, 4), (4, 5), (10, 11)]
const spans: [(Int, Int)] = [(9, 13), (11, 12), (12, 15), (22, 24)]
const levels: [Int] = [30, 100, 150, 400]

data Light { hours: Pick, lux: Pick }
data ModelPlan { days: Pick, light: Light? }  // One with no light is a rest.
data ModelSheet { days_ago: Pick, light: Light, status: Fate }
type Fate = waiting | accepted | returned

type Action = make(ModelPlan) | change(Pick, ModelPlan) | cancel(Pick) | hand_in(ModelSheet) | crash
type Actions = List<Action> where it.size <= 10

// `plans` are those that haven't been cancelled.
data Model { plans: List<ModelPlan> = [], sheets: List<ModelSheet> = [] }

fn Light.lux_at(self, hour: Int) -> Int {
  if spans[@hours].0 <= hour < spans[@hours].1 { levels[@lux] } else { 0 }
}

fn ModelPlan.covers(self, day: Int) -> Bool { runs[@days].0 <= day <= runs[@days].1 }

fn Model.rests_on(self, day: Int) -> Bool { @plans.any(it => it.light is none and it.covers(day)) }

fn Model.sheets_on(self, day: Int, is_returned: Bool) -> List<Light> {
  @sheets
    .filter(it => today - it.days_ago == day and (it.status is :returned) == is_returned)
    .map(it => it.light)
}

fn Model.is_missing(self, day: Int) -> Bool {
  day < today and not @rests_on(day) and @sheets_on(day, false).is_empty()
}

fn brightest(lights: [Light], hour: Int) -> Int { lights.map(it => it.lux_at(hour)).max() else 0 }

// These are in lux-hours.
data Totals { reported: Int = 0, set_aside: Int = 0, held: Int = 0 }

fn Totals.sum(self) -> Int { @reported + @set_aside + @held }

fn Model.totals(self) -> Totals {
  var totals = Totals {}
  for day in 1..=11 {
    bookings = @plans.filter(it => it.covers(day)).filter_map(it => it.light)
    for hour in 0..24 {
      (reported, booked) = (brightest(@sheets_on(day, false), hour), brightest(bookings, hour))
      returned = if brightest(@sheets_on(day, true), hour) > 0 { 100 } else { 0 }
      if reported > 0 {
        totals.reported += reported
      } else if booked > 0 {
        totals.held += max(booked, returned)
      } else if not @is_missing(day) {
        totals.set_aside += returned
      }
    }
  }

  totals
}

// The hours on today's sheets that aren't booked. Nothing comes off a rest day.
fn Model.hours_spent(self) -> Int {
  if @rests_on(today) { return 0 }
  bookings = @plans.filter(it => it.covers(today)).filter_map(it => it.light)
  sheets = @sheets_on(today, false) + @sheets_on(today, true)
  List.filled_by(24, hour => hour).count(hour => {
    brightest(sheets, hour) > 0 and brightest(bookings, hour) == 0
  })
}

// Whether the room can open for this many quarters of an hour a day, each of which is 25 lux-hours.
fn Model.affords(self, quarters: Int) -> Bool {
  var total = @totals().sum()
  for day in 1..=10 {
    if @is_missing(day) or (day >= today and not @rests_on(day)) {
      total += 25 * if day == today { max(0, quarters - @hours_spent() * 4) } else { quarters }
    }
  }

  total <= 4_000
}

// The daily hours, in quarters.
fn Model.quarters(self) -> Int {
  morning = Model { ..self, sheets: @sheets.filter(it => it.days_ago > 0 or @rests_on(today)) }
  var quarters = 0
  while quarters < 28 and morning.affords(quarters + 1) { quarters += 1 }
  while quarters > 0 and not @affords(quarters) { quarters -= 1 }
  quarters
}

fn Model.awaits_sheet(self, plan: ModelPlan) -> Bool {
  light = plan.light else return false
  for day in 1..today {
    for hour in 0..24 {
      is_booked = plan.covers(day) and light.lux_at(hour) > 0
      if is_booked and brightest(@sheets_on(day, false), hour) == 0 { return true }
    }
  }

  false
}

fn on_the_hour(hour: Int) -> Text { "{(hour % 24).zero_pad(2)}:00" }

fn details_of(plan: ModelPlan) -> PlanDetails {
  (first_day, last_day) = (march(runs[plan.days].0), march(runs[plan.days].1))
  light = plan.light else return rest(first_day, last_day)
  (opened, closed) = (on_the_hour(spans[light.hours].0), on_the_hour(spans[light.hours].1))
  booking("Booking", first_day, last_day, (opened, closed, levels[light.lux]))
}

// Saves `plan` at this position, which is the end for a new one, unless it should be refused.
fn save(library: TestRoom, edit model: Model, edit ids: List<Text>, at: Int, plan: ModelPlan) {
  (details, is_new) = (details_of(plan), at == ids.size)
  var next = copy model
  if is_new { next.plans.push(plan) } else { next.plans[at] = plan }
  total = next.totals().sum()
  preview = Server.plans.preview(library.id, ids.get(at) else "", details.schedule)
  foreseen = library.cora.send(preview).after
  expect foreseen.committed() == total * 60 and foreseen.daily_minutes() == next.quarters() * 15

  if plan.light is not none and total > model.totals().sum() and total > 4_000 {
    over: Text = " {(total - 4_000).with_commas()} lux-hours over"
    if is_new {
      expect library.make(details) fails e and e.message.contains(over)
    } else {
      expect library.change(ids[at], details) fails e and e.message.contains(over)
    }

    return
  }

  if is_new { ids.push(library.make(details)) } else { library.change(ids[at], details) }
  model = next
}

fn hand_in(library: TestRoom, sheet: ModelSheet) {
  (opened, closed) =
    (on_the_hour(spans[sheet.light.hours].0), on_the_hour(spans[sheet.light.hours].1))
  id = hand_in_as(library.ann, library.id, march(today - sheet.days_ago), [
    (opened, closed, levels[sheet.light.lux]),
  ])

  if sheet.status is :accepted { accept_as(library.cora, id) }
  if sheet.status is :returned { return_as(library.cora, id) }
}

fn expect_same(library: TestRoom, model: Model, ids: [Text]) {
  (budget, totals) = (library.ledger().budget, model.totals())
  expect [budget.reported, budget.set_aside(), budget.held]
    == [totals.reported * 60, totals.set_aside * 60, totals.held * 60]
  quarters = model.quarters()
  expect library.hours() == "{quarters / 4}:{(quarters % 4 * 15).zero_pad(2)}"
  expect budget.today.minutes_spent == model.hours_spent() * 60
  expect budget.minutes_left_today() == max(0, quarters * 15 - model.hours_spent() * 60)
  expect library.ledger().is_resting == model.rests_on(today)
  for shown in library.plans() {
    at = ids.find(shown.id)
    expect shown.is_cancelled == (at is none)
    expect shown.awaits_sheet == (at is some(i) and model.awaits_sheet(model.plans[i]))
  }
}

test "the server agrees with plain lists of plans and sheets" (
  days: Pick,
  light: Light,
  sheet: ModelSheet,
  second: ModelPlan,
  actions: Actions,
) with scenarios {
  set_time_limit(3m)
  play(() => {
    library = library_on_march(today)
    opening: List<Action> = [:make(ModelPlan { days, light }), :hand_in(sheet), :make(second)]
    var model = Model {}, ids = List<Text>()
    for action in opening + actions {
      match action {
        :make(plan) => save(library, edit model, edit ids, ids.size, plan)
        :change(pick, plan) => save(library, edit model, edit ids, pick % (ids.size + 1), plan)
        :cancel(pick) => if not ids.is_empty() {
          _ = model.plans.remove(pick % ids.size)
          library.cancel(ids.remove(pick % ids.size))
        }
        :hand_in(handed) => {
          hand_in(library, handed)
          model.sheets.push(handed)
        }
        :crash => {
          kill()
          start([])
        }
      }

      expect_same(library, model, ids)
    }
  })
}
