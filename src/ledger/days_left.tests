// What a rest does to a room's days left, and so to its hours.
import server/scenarios
import ../board
import ../helpers { add_room, library_on_march, march_weekends, rest, save_season, skip_days }
import ../main { play }

with scenarios

test "a rest's days are given to the room's other days, once each, and to no other room" {
  play(() => {
    library = library_on_march(1)
    _ = add_room(library.cora, "Hall", 100, 4_000)
    _ = library.make(rest("2027-03-03", "2027-03-04"))
    expect library.hours() == "5:00"
    second = library.make(rest("2027-03-04", "2027-03-05"))
    expect library.hours() == "5:30"
    expect library.ann.send(Server.board.today()).rooms[1].budget.daily_minutes() == 240
    library.change(second, rest("2027-03-02", "2027-03-10"))
    expect library.hours() == "7:00" and not library.ledger().is_resting
    skip_days(1)
    expect library.ledger().is_resting
  })
}

test "a room is resting on a rest day, or when the season has only rest days left" {
  play(() => {
    (first_day, last_day, today, is_resting) = each(
      ("03-01", "03-01", 1, true),
      ("03-01", "03-01", 2, false),
      ("02-01", "03-12", 12, true),
      ("03-01", "03-10", 11, false),
      ("03-12", "03-12", 11, false),
    )
    library = library_on_march(today)
    _ = library.make(rest("2027-{first_day}", "2027-{last_day}"))
    expect library.ledger().is_resting == is_resting
  })
}

test "it's resting on a closed day too, if every open day that's left is a rest day" {
  play(() => {
    library = library_on_march(1)
    save_season(library.cora, march_weekends())
    _ = library.make(rest("2027-03-06", "2027-03-27"))
    expect not library.ledger().is_resting
    _ = library.make(rest("2027-03-28", "2027-03-28"))
    expect library.ledger().is_resting
  })
}
