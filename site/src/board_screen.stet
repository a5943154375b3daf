// The first screen, with a card for each room.
import icons { Icon }
import locale
import time { Date }
import ../../src/account
import ../../src/board { Board, RoomToday }
import ../../src/rooms
import ./layout { Shell }
import ./ration { DailyHours, Meter, ShutteredWindow }
import ./room_forms { NewRoomDialog }
import ./standing { Standing }
import ./words

view BoardScreen() at "/" in Shell {
  live me = await Server.account.me()
  live shown = await Server.board.today()
  live all_rooms = await Server.rooms.list()
  live retired = @all_rooms.filter(room => room.is_retired)
  var is_adding = false

  <title>"Shutter hours"</title>
  <header>
    <hgroup>
      <h1>"Shutter hours"</h1>
      <p>"{locale.date(@shown.today, :full)}. {season_news(@shown.today, @shown.open_days)}"</p>
    </hgroup>
    if @me.is_conservator {
      <button class="screen-only" on.click={@is_adding = true}>
        <Icon name={icons.plus}/>"Add a room"
      </button>
    }
  </header>
  <Notices shown={@shown} is_conservator={@me.is_conservator}/>
  if @all_rooms.is_empty() {
    <p class="empty">
      if @me.is_conservator {
        "Add the first room, with its usual brightness and its yearly allowance of light."
      } else {
        "The conservator hasn't added any rooms yet."
      }
    </p>
  }
  <ul class="cards">
    for room in @shown.rooms {
      <RoomCard room={room} is_open_day={@shown.open_days.has(@shown.today)}/>
    }
  </ul>
  if not @retired.is_empty() {
    <p class="row muted screen-only">
      "Retired:"
      for room in @retired { <a href="/rooms/{room.id}">{room.details.name}</a> }
    </p>
  }
  if @is_adding { <NewRoomDialog on.close={@is_adding = false}/> }
}

fn season_news(today: Date, open_days: [Date]) -> Text {
  next = open_days.first() else return "The season is over."
  left = open_days.size.with_noun("open day", "open days")
  if next == today { return "{left} left, counting today." }
  "The house next opens on {words.day(next)}, with {left} left."
}

view Notices(shown: Board, is_conservator: Bool) {
  if not shown.is_season_set {
    <div class="alert warning">
      <p>
        "This year's season hasn't been set, so the light is spread over every day that's left. "
        if is_conservator { <a href="/season">"Set the season"</a> }
      </p>
    </div>
  }
  for sheet in shown.returned {
    <div class="alert danger screen-only">
      <p>
        "Your sheet for {sheet.room}, {words.day_and_year(sheet.report.date)} was returned. "
        <a href="/sheets/{sheet.id}">"See why"</a>
      </p>
    </div>
  }
}

view RoomCard(room: RoomToday, is_open_day: Bool) {
  live name = room.details.name
  live standing = Standing.of(room.budget, room.is_resting)

  <li class="card room-card">
    <ShutteredWindow open_share={ration.open_share(@standing, room.budget)}/>
    <div class="heading">
      <h2><a href="/rooms/{room.id}">{@name}</a></h2>
      <small class="muted">{room.details.fabrics}</small>
    </div>
    <DailyHours standing={@standing} budget={room.budget}/>
    if room.measured_lux is some(lux) and ration.runs_brighter(@standing, room.budget, lux) {
      <small class="warning brighter">
        "Readings average {words.lux(lux)}. That's brighter than usual, so the light will run out sooner than these hours suggest."
      </small>
    }
    if not room.bookings.is_empty() {
      <ul class="bookings" aria-label="Booked today">
        for booking in room.bookings {
          <li>
            <strong>{booking.title}</strong> <small>"Today, {words.spell(booking.spell)}"</small>
          </li>
        }
      </ul>
    }
    <Meter budget={room.budget}/>
    <footer class="screen-only">
      <div class="news">
        <small>
          match room.minutes_today {
            none if is_open_day and not room.is_resting => "No sheet yet today"
            none => "No visitors today"
            some(0) => "Closed all day today"
            some(minutes) => "Open {words.duration(minutes)} today"
          }
        </small>
        if room.budget.days_missing > 0 {
          <small class="warning">
            "{room.budget.days_missing.with_noun("day", "days")} without a sheet"
          </small>
        }
      </div>
      <a class="button" href="/hand-in?room={room.id}" aria-label="Hand in a sheet for {@name}">
        "Hand in"
      </a>
    </footer>
  </li>
}
