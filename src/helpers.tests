// The helpers that more than one file of tests uses. `play`, which runs a scene, is in main.tests.
//
// `Server.FILE.NAME(…)` makes the call that the page would. A client's `send` sends it and returns
// the result, or fails as it would on the page. `post_call` returns the whole reply.
import calls { Edit, ExportCall, Seen }
import test_tabs { BrowserTab, css }
import time { Date, TimeOfDay }
import server/scenarios {
  Checkpoint, TestClient, anonymous, as_user, becomes_true, checkpoint, last_as_reply,
}
import ../share/report { Reading, Report, Status }
import ../share/schedule { Schedule }
import ../share/season { new_year, Season, Weekday }
import ./account
import ./board
import ./calendar
import ./ledger { Ledger }
import ./people
import ./plan { Plan, PlanDetails }
import ./plans { ShownPlan }
import ./register { Version }
import ./reset
import ./review
import ./roles { Role }
import ./room { Allowance, Room, RoomDetails }
import ./room_year
import ./rooms
import ./sheet { Sheet }
import ./sheets
import ./state { State }

// ## Dates and seasons

pub fn day(text: Str) -> Date { Date.parse(text) else panic("that isn't a date") }

pub fn clock(text: Str) -> TimeOfDay { TimeOfDay.parse(text) else panic("that isn't a time") }

pub fn march(date: Int) -> Text { "2027-03-{date.zero_pad(2)}" }

// The weekends of March 2027 are the 6th and 7th, and so on to the 27th and 28th.
pub fn march_weekends() -> Season {
  Season {
    first_day: day("2027-03-06"),
    last_day: day("2027-03-28"),
    weekdays: [:saturday, :sunday],
    doors_open: clock("10:30"),
    doors_close: clock("16:00"),
  }
}

// The server is stopped meanwhile, which is quicker to simulate.
pub fn skip_days(count: Int) {
  scenarios.kill()
  scenarios.wait(24h * count)
  scenarios.start([])
}

pub fn save_season(conservator: TestClient, season: Season) {
  year = season.first_day.year
  saved = conservator.send(Server.calendar.of_year(year)).season
  _ = conservator.send(Server.calendar.set_season(year, Edit.of(saved, season)))
}

// Returns the conservator and a guide, with eight open days of 5 h 30 min to come.
pub fn before_march_weekends() -> (TestClient, TestClient) {
  cora = signed_in("admin")
  save_season(cora, march_weekends())
  (cora, joined("ann"))
}

// ## People

// The settings in `play` add a conservator, who is `signed_in("admin")`.
pub fn signed_in(name: Str) -> TestClient {
  signing_in = Server.account.sign_in("{name}@example.com", "a-password")
  as_user(name).with_login(anonymous().post_call(signing_in))
}

// A guide who has taken up an invitation.
pub fn joined(name: Str) -> TestClient { invited(name).0 }

// Returns someone whom the first conservator has invited, and their account's id.
pub fn invited(name: Str, role: Role = :guide) -> (TestClient, Text) {
  (admin, since) = (signed_in("admin"), checkpoint())
  login = name.replace(" ", ".").lower_ascii()
  admin.send(Server.people.invite(name, "{login}@example.com", role))
  anonymous().send(Server.reset.set_password(mailed_code(login, since), "a-password"))
  (signed_in(login), id_of(admin, login))
}

pub fn id_of(staff: TestClient, name: Str) -> Text {
  everyone = staff.send(Server.people.list())
  copy (everyone.first_where(it => it.email == "{name}@example.com") else panic("not listed")).id
}

// Returns the code at the end of the link in the newest mail to them.
pub fn mailed_code(name: Str, since: Checkpoint) -> Text {
  to_them: Text = "MAIL {name.lower_ascii()}@example.com"
  expect becomes_true(20s, () => not since.outgoing_calls(to_them).is_empty())
  line = copy last_as_reply(since.outgoing_calls(to_them)).body.lines()[0]
  Text(line.cut('#').1 else panic("a mail begins with its link"))
}

pub fn sign_in_by_form(tab: BrowserTab, name: Str, password: Str) {
  tab.type("Email", "{name}@example.com")
  tab.type("Password", password)
  tab.click("Sign in")
}

// ## Sheets

// Each reading is when the shutters opened, when they closed, and the lux.
pub fn report_of(room_id: Str, date: Str, readings: [(Str, Str, Int)]) -> Report {
  var rows = List<Reading>()
  for id, reading in readings {
    (opened, closed, lux) = reading
    rows.push(Reading { id, opened: clock(opened), closed: clock(closed), lux })
  }

  Report { room_id, date: day(date), readings: rows }
}

pub fn hand_in_as(
  guide: TestClient,
  room_id: Str,
  date: Str,
  readings: [(Str, Str, Int)],
  note: Str = "",
) -> Text {
  guide.send(Server.sheets.hand_in(report_of(room_id, date, readings), note))
}

pub fn as_seen(reader: TestClient, id: Str) -> Seen<Version> {
  Seen.of(Version { id, revision: reader.send(Server.register.one(id)).sheet.revision })
}

pub fn accept_as(conservator: TestClient, id: Str) {
  conservator.send(Server.review.accept(as_seen(conservator, id)))
}

pub fn return_as(conservator: TestClient, id: Str, reason: Str = "Check the meter.") {
  conservator.send(Server.review.send_back(as_seen(conservator, id), reason))
}

pub fn withdraw_as(guide: TestClient, id: Str) {
  guide.send(Server.sheets.withdraw(as_seen(guide, id)))
}

// A call that changes a sheet to one reading, from 10:00 to 12:00.
pub fn correction(guide: TestClient, id: Str, lux: Int) -> ExportCall<Report> {
  saved = guide.send(Server.register.one(id)).sheet.report
  corrected = report_of(saved.room_id, "{saved.date}", [("10:00", "12:00", lux)])
  Server.sheets.correct(id, Edit.of(saved, corrected), "")
}

// ## Plans

pub fn rest(first_day: Str, last_day: Str, title: Str = "Rest") -> PlanDetails {
  PlanDetails {
    title,
    schedule: Schedule { first_day: day(first_day), last_day: day(last_day), booking: none },
  }
}

// `reading` is when the shutters open, when they close, and the lux.
pub fn booking(title: Str, first_day: Str, last_day: Str, reading: (Str, Str, Int)) -> PlanDetails {
  (opened, closed, lux) = reading
  var details = rest(first_day, last_day, title: title)
  details.schedule.booking = Reading { id: 0, opened: clock(opened), closed: clock(closed), lux }
  details
}

pub fn filming(date: Str, until: Str = "13:00", lux: Int = 1_000) -> PlanDetails {
  booking("Filming", date, date, ("10:00", until, lux))
}

pub fn type_days(tab: BrowserTab, first_day: Str, last_day: Str) {
  tab.type("First day", first_day)
  tab.type("Last day", last_day)
}

pub fn type_times(tab: BrowserTab, opened: Str, closed: Str, lux: Str) {
  tab.type("Shutters open", opened)
  tab.type("Shutters close", closed)
  tab.type("Expected brightness, in lux", lux)
}

// ## Rooms

pub fn add_room(conservator: TestClient, name: Str, usual_lux: Int, allowance: Int) -> Text {
  conservator.send(Server.rooms.add(RoomDetails { name, fabrics: "", usual_lux }, allowance))
}

// A room, with the conservator and a guide.
pub data TestRoom { cora: TestClient, ann: TestClient, id: Text }

// The house opens daily from 10:00 to 17:00, from March 1, which is when a scene starts. The
// Library is usually at 100 lux, so the defaults give it 4 h a day. Each date is a day of March.
pub fn library_on_march(
  today: Int,
  added_on: Int = 1,
  last_day: Int = 10,
  allowance: Int = 4_000,
) -> TestRoom {
  (cora, ann) = (signed_in("admin"), joined("ann"))
  save_season(cora, Season {
    first_day: day(march(1)),
    last_day: day(march(last_day)),
    weekdays: Weekday.all,
    doors_open: clock("10:00"),
    doors_close: clock("17:00"),
  })

  if added_on > 1 { skip_days(added_on - 1) }
  id = add_room(cora, "Library", 100, allowance)
  if today > added_on { skip_days(today - added_on) }
  TestRoom { cora, ann, id }
}

// Adds a second room to the house, which is usually at 100 lux too.
pub fn TestRoom.add_another(self, name: Str, allowance: Int) -> TestRoom {
  TestRoom { ..self, id: add_room(@cora, name, 100, allowance) }
}

// Hands in Ann's sheet for this day of March.
pub fn TestRoom.hand_in(self, date: Int, readings: [(Str, Str, Int)]) -> Text {
  hand_in_as(@ann, @id, march(date), readings)
}

pub fn TestRoom.hand_in_and_accept(self, date: Int, readings: [(Str, Str, Int)]) {
  accept_as(@cora, @hand_in(date, readings))
}

// ## What a guide sees of a room

// The text of whatever matches `selector` on the room's page.
pub fn TestRoom.on_page(self, selector: Str) -> List<Text> {
  tab = @ann.open_tab("/rooms/{@id}")
  shown = tab.texts(css(selector))
  tab.close()
  shown
}

// The headline, the small print and any time left today, which the card and the page have to agree
// on. It has to be the house's only room.
pub fn TestRoom.headline(self) -> List<Text> {
  lines = css(".daily-hours > *")
  tab = @ann.open_tab("/")
  on_card = tab.texts(lines)
  tab.click(css(".room-card h2 a"))
  expect tab.address() == "/rooms/{@id}" and tab.texts(lines) == on_card
  tab.close()
  on_card
}

// The same, without the small print.
pub fn TestRoom.hours_shown(self) -> List<Text> {
  var lines = @headline()
  _ = lines.remove(1)
  lines
}

pub fn TestRoom.plans(self) -> List<ShownPlan> { @ann.send(Server.room_year.get(@id, none)).plans }

pub fn TestRoom.ledger(self) -> Ledger { @ann.send(Server.room_year.get(@id, none)).ledger }

// The daily hours, as in "2:15". The board has to agree.
pub fn TestRoom.hours(self) -> Text {
  budget = @ledger().budget
  expect @ann.send(Server.board.today()).rooms[0].budget == budget
  minutes = budget.daily_minutes() else return "none"
  "{minutes / 60}:{(minutes % 60).zero_pad(2)}"
}

pub fn points_of(tab: BrowserTab, line: Str) -> Text {
  tab.attribute(css("polyline.{line}"), "points") else ""
}

// The lux-hours that are held, and the daily hours.
pub fn TestRoom.held_and_hours(self) -> (Int, Text) {
  lux_minutes = @ledger().budget.held
  expect lux_minutes % 60 == 0
  (lux_minutes / 60, @hours())
}

// ## Changing a room's plans

fn TestRoom.shown(self, plan_id: Str) -> ShownPlan {
  @plans().first_where(it => it.id == plan_id) else panic("the plan is listed")
}

pub fn TestRoom.seen(self, plan_id: Str) -> Seen<Version> {
  Seen.of(Version { id: plan_id, revision: @shown(plan_id).revision })
}

pub fn TestRoom.make(self, details: PlanDetails) -> Text {
  @cora.send(Server.plans.make(@id, details))
}

// A call that changes a plan from how it's shown now.
pub fn TestRoom.changing(self, plan_id: Str, details: PlanDetails) -> ExportCall<PlanDetails> {
  Server.plans.change(@seen(plan_id), Edit.of(@shown(plan_id).details, details))
}

pub fn TestRoom.change(self, plan_id: Str, details: PlanDetails) {
  _ = @cora.send(@changing(plan_id, details))
}

pub fn TestRoom.cancel(self, plan_id: Str) { @cora.send(Server.plans.cancel(@seen(plan_id))) }

// ## Saved rows, for the tests that need no server

pub fn allowance(lux_hours: Int, set_on: Str) -> Allowance {
  Allowance { lux_hours, set_on: day(set_on), set_by: "cora", reason: "" }
}

pub fn saved_library() -> Room {
  Room {
    details: RoomDetails { name: "Library", fabrics: "", usual_lux: 200 },
    allowances: [
      allowance(9_000, "2026-05-01"), allowance(8_000, "2026-12-31"),
      allowance(5_000, "2027-01-01"),
    ],
  }
}

pub fn saved_house() -> State {
  var db = State {}
  db.seasons.put(2027, march_weekends())
  add_sheet(edit db, "library", "2026-12-31", :accepted, [("10:00", "11:00", 70)])
  add_sheet(edit db, "library", "2027-01-01", :accepted, [("10:00", "11:00", 50)])
  add_sheet(edit db, "library", "2027-03-06", :accepted, [("10:00", "13:00", 100)])
  add_sheet(edit db, "library", "2027-03-06", :accepted, [("12:00", "14:00", 300)])
  add_sheet(edit db, "library", "2027-03-06", :waiting, [("13:00", "15:00", 200)])
  add_sheet(edit db, "library", "2027-03-07", :returned, [("10:00", "16:00", 9_000)])
  add_sheet(edit db, "library", "2027-03-07", :withdrawn, [("10:00", "16:00", 9_000)])
  add_sheet(edit db, "library", "2027-03-13", :waiting, [])
  add_sheet(edit db, "hall", "2027-03-06", :accepted, [("10:00", "16:00", 9_000)])
  db
}

pub fn add_sheet(
  edit db: State,
  room_id: Str,
  date: Str,
  status: Status,
  readings: [(Str, Str, Int)],
) {
  report = report_of(room_id, date, readings)
  db.sheets.insert("{db.sheets.size()}", Sheet { report, guide_id: "ann", status, revision: 1 })
}

pub fn add_plan(edit db: State, details: PlanDetails) {
  db.plans.insert("{db.plans.size()}", Plan {
    room_id: "library",
    details,
    is_cancelled: false,
    revision: 1,
    changed_by: "cora",
    changed_at: new_year(2027).start_of_day(),
  })
}

pub fn after_ten(minutes: Int) -> Text { "{10 + minutes / 60}:{(minutes % 60).zero_pad(2)}" }
