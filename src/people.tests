import test_tabs { css }
import server/scenarios { anonymous, checkpoint, kill, start }
import ./account
import ./helpers { id_of, invited, mailed_code, signed_in }
import ./main { play }
import ./people
import ./reset

test "a conservator invites another, makes them a guide, and disables them"
    with scenarios, test_tabs {
  play(() => {
    (office, since) = (signed_in("admin").open_tab("/"), checkpoint())
    office.click("People")
    office.click("Invite someone")
    office.type("Their name", "ann")
    office.type("Their email", "ann@example.com")
    office.type("Their role", "Conservator")
    office.click("Invite")
    anonymous().send(Server.reset.set_password(mailed_code("ann", since), "a-password"))

    ann = signed_in("ann")
    expect ann.send(Server.people.list()).size == 2
    office.click("Change ann@example.com")
    office.click("Make a guide")
    expect ann.send(Server.people.list()) fails e and e.kind is :forbidden
    office.click("Change ann@example.com")
    office.click("Disable")
    expect ann.send(Server.people.list()) fails e and e.kind is :signed_out
  })
}

test "a guide can't invite anyone, give a role or disable an account" with scenarios {
  play(() => {
    ((ann, ann_id), (_, bo_id)) = (invited("ann"), invited("bo"))
    inviting = Server.people.invite("cy", "cy@example.com", :guide)
    expect ann.send(inviting) fails e and e.kind is :forbidden
    expect ann.send(Server.people.set_role(ann_id, :conservator)) fails e and e.kind is :forbidden
    expect ann.send(Server.people.set_disabled(bo_id, true)) fails e and e.kind is :forbidden
  })
}

test "nobody is invited under another's name, though they can be again under their own"
    with scenarios, test_tabs {
  play(() => {
    (cora, _) = (signed_in("admin"), invited("Ann Okafor"))
    office = cora.open_tab("/people")
    office.click("Invite someone")
    office.type("Their name", "ann  okafor")
    office.type("Their email", "other.ann@example.com")
    office.click("Invite")
    expect office.has_text(css("dialog"), "Someone else here has that name.")
    expect cora.send(Server.people.list()).size == 2

    for _ in 0..2 {
      cora.send(Server.people.invite("Ann B. Okafor", "b@example.com", :guide))
    }

    expect cora.send(Server.people.list()).size == 3
  })
}

test "a new ADMIN_EMAIL adds a conservator, even if the stand-in name is taken" with scenarios {
  play(() => {
    _ = invited("Conservator 2")
    kill()
    start(["ADMIN_EMAIL=di@example.com"])
    expect signed_in("di").send(Server.account.me()).name == "Conservator 3"
  })
}

test "a conservator can disable another, even the first, but not themselves" with scenarios {
  play(() => {
    ((ann, ann_id), first) = (invited("ann", :conservator), signed_in("admin"))
    ann.send(Server.people.set_disabled(id_of(ann, "admin"), true))
    expect first.send(Server.people.list()) fails e and e.kind is :signed_out
    expect ann.send(Server.people.set_disabled(ann_id, true)) fails e and e.kind is :forbidden
  })
}
