import test_tabs { css }
import server/scenarios { kill, start, wait }
import ./account { signed_in }
import ./board { before_march_weekends }
import ./main { play }
import ./review { accept_as }
import ./rooms { add_room }
import ./sheets { hand_in_as }

with scenarios, test_tabs

test "a room's screen shows its figures and its working, and last year's apart" {
  play(() => {
    (cora, ann) = before_march_weekends()
    library = add_room(cora, "Library", 200, 6_000)
    accept_as(cora, hand_in_as(ann, library, "2027-02-01", [
      ("10:00", "13:00", 100), ("13:00", "14:00", 620),
    ]))
    accept_as(cora, hand_in_as(ann, library, "2026-12-31", [("10:00", "17:00", 1_000)]))
    _ = hand_in_as(ann, library, "2027-03-01", [("10:00", "11:00", 280)])

    tab = ann.open_tab("/")
    tab.click("Library")
    expect tab.texts(css(".stats dd:first-of-type")) == ["6,000", "920", "280", "4,800"]
    expect tab.texts(css(".daily-hours strong")) == ["3 h"]
    expect tab.has_text(
      css(".working"),
      "the 4,800 lux-hours left, shared over 8 open days at 200 lux",
    )
    expect tab.has_text(css(".working .warning"), "accepted readings average 230 lux.")

    tab.click("2026")
    expect tab.texts(css(".stats dd:first-of-type")) == ["6,000", "7,000", "0", "1,000"]
    expect tab.is_visible("Overspent") and tab.count(css(".daily-hours")) == 0
  })
}

test "a day without a sheet leads to a form for that room and day" {
  play(() => {
    library = add_room(before_march_weekends().0, "Library", 200, 6_000)
    kill()
    wait(24h * 12)
    start([])
    tab = signed_in("ann").open_tab("/rooms/{library}")
    expect tab.texts(css(".gaps a")) == ["Sun, Mar 7", "Sat, Mar 6"]
    tab.click("Sat, Mar 6")
    tab.click("They stayed closed")
    tab.click("Hand it in")
    tab.click("Library")
    expect tab.texts(css(".gaps a")) == ["Sun, Mar 7"]
  })
}
