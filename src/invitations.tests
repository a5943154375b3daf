// What becomes of the invitations of a conservator who's disabled or demoted.
import server/scenarios { TestClient, anonymous, checkpoint }
import ./account { mailed_code, signed_in }
import ./main { play }
import ./people { invited }
import ./reset
import ./roles { Role }

with scenarios

type Dismissal = disabled | demoted

fn dismiss(conservator: TestClient, id: Str, how: Dismissal) {
  match how {
    :disabled => conservator.send(Server.people.set_disabled(id, true))
    :demoted => conservator.send(Server.people.set_role(id, :guide))
  }
}

// Returns the code in their link.
fn invite_as(conservator: TestClient, name: Str, role: Role) -> Text {
  since = checkpoint()
  conservator.send(Server.people.invite(name, "{name}@example.com", role))
  mailed_code(name, since)
}

fn join_with(code: Str) {
  anonymous().send(Server.reset.set_password(code, "a-password"))
}

test "a conservator who's disabled or demoted can't get back in by their own invitation" {
  play(() => {
    (cora, (dan, dan_id)) = (signed_in("admin"), invited("dan", :conservator))
    code = invite_as(dan, "dan.again", :conservator)
    dismiss(cora, dan_id, each(:disabled, :demoted))
    expect join_with(code) fails e and e.code == "bad-link"
  })
}
