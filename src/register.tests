import test_tabs { css }
import server/scenarios { becomes_true }
import ./helpers { accept_as, add_room, hand_in_as, joined, return_as, signed_in }
import ./main { play }

with scenarios, test_tabs

const anns_sheet = "ann's sheet for Library, Mon, Mar 1, 2027"

test "a sheet goes back with a reason, is corrected, and is accepted" {
  play(() => {
    (cora, ann) = (signed_in("admin"), joined("ann"))
    id = hand_in_as(ann, add_room(cora, "Library", 200, 150_000), "2027-03-01", [
      ("10:00", "12:30", 1_800),
    ])
    (office, phone) = (cora.open_tab("/sheets/{id}"), ann.open_tab("/sheets/{id}"))
    office.click("Return {anns_sheet}")
    office.click("Return it")
    expect office.is_visible("Tell the guide what to put right.")
    office.type("What needs putting right?", "Was it 180?")
    office.click("Return it")

    expect becomes_true(15s, () => phone.texts(css("hgroup .badge")) == ["Returned"])
    phone.click("Correct")
    expect phone.is_visible("Conservator returned this: “Was it 180?”")
    phone.type("Lux", "180")
    expect phone.texts(css(".lane small")) == ["450 lux-hours"]
    phone.type("Note for the conservator (optional)", "It was.")
    phone.click("Hand it in again")
    expect phone.texts(css(".readings li > div")) == ["10:00 AM to 12:30 PM at 180 lux"]

    office.reload()
    office.click("Accept {anns_sheet}")
    expect office.texts(css(".history p")) == [
      "Handed in by ann",
      "Returned by Conservator",
      "Corrected by ann",
      "Accepted by Conservator",
    ]
    expect office.texts(css(".remark")) == ["Was it 180?", "It was."]
  })
}

test "a sheet's page shows the others that count that day, and a withdrawn one stands alone" {
  play(() => {
    (cora, ann, bo) = (signed_in("admin"), joined("ann"), joined("bo"))
    library = add_room(cora, "Library", 200, 150_000)
    accept_as(cora, hand_in_as(bo, library, "2027-03-01", [("11:00", "13:00", 300)]))
    return_as(cora, hand_in_as(bo, library, "2027-03-01", [("10:00", "17:00", 9_000)]))
    tab = ann.open_tab(
      "/sheets/{hand_in_as(ann, library, "2027-03-01", [("10:00", "12:00", 100)])}"
    )
    expect tab.texts(css(".lane small")) == ["200 lux-hours", "600 lux-hours", "700 lux-hours"]

    tab.click("Withdraw")
    tab.click("Withdraw it")
    expect tab.texts(css("hgroup .badge")) == ["Withdrawn"] and tab.count(css(".lane")) == 1
  })
}

test "a guide who is correcting a sheet is told if it has just been accepted" {
  play(() => {
    (cora, ann) = (signed_in("admin"), joined("ann"))
    id = hand_in_as(ann, add_room(cora, "Library", 200, 150_000), "2027-03-01", [
      ("10:00", "12:00", 100),
    ])
    tab = ann.open_tab("/sheets/{id}/correct")
    tab.type("Lux", "120")
    expect tab.texts(css(".lane small")) == ["240 lux-hours"]
    accept_as(cora, id)
    tab.click("Hand it in again")
    expect tab.is_visible("This sheet has been accepted. Ask the conservator to return it first.")
  })
}
