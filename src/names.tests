// Names of people and rooms that would read as someone else's, or as nothing.
import calls { Edit }
import server/scenarios
import ./account
import ./helpers { add_room, joined, signed_in }
import ./main { play }
import ./people
import ./room { RoomDetails }
import ./rooms

test "nobody can take, or be invited under, a name with a blank or a turn that hides a copy"
    with scenarios {
  play(() => {
    (cora, bo, _, _) = (signed_in("admin"), joined("bo"), joined("ann"), joined("Ann Okafor"))
    for name in [
      "ann\u{2800}",
      "Ann\u{2800}Okafor",
      "\u{202e}nna",
      "\u{2067}Bea\u{2069}",
      "\u{2800}",
    ] {
      expect bo.send(Server.account.rename(Edit.of("bo", name))) fails e and e.kind is :invalid
      expect cora.send(Server.people.invite(name, "cy@example.com", :guide)) fails e
        and e.kind is :invalid
    }

    expect bo.send(Server.account.me()).name == "bo" and cora.send(Server.people.list()).size == 4
    _ = bo.send(Server.account.rename(Edit.of("bo", "חנה")))
    expect bo.send(Server.account.me()).name == "חנה"
  })
}

test "nor can a room be added or renamed like that" with scenarios {
  play(() => {
    cora = signed_in("admin")
    (_, hall) = (add_room(cora, "Library", 100, 4_000), add_room(cora, "Hall", 100, 4_000))
    saved = cora.send(Server.rooms.list())[1].details
    for name in ["Library\u{2800}", "\u{202e}yrarbiL", "\u{2800}"] {
      renaming = Server.rooms.set_details(hall, Edit.of(saved, RoomDetails { ..saved, name }))
      expect add_room(cora, name, 100, 4_000) fails e and e.field == "name"
      expect cora.send(renaming) fails e and e.field == "name"
    }

    _ = add_room(cora, "חנה", 100, 4_000)
    expect cora.send(Server.rooms.list()).map(it => it.details.name) == ["Library", "Hall", "חנה"]
  })
}
