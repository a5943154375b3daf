// What becomes of the invitations of a conservator who's disabled or demoted.
import tasks
import test_tabs { css }
import server/scenarios { TestClient, anonymous, checkpoint, kill, start, wait }
import ./account
import ./helpers { id_of, invited, mailed_code, signed_in }
import ./main { play }
import ./people
import ./reset
import ./roles { Role }

with scenarios

type Dismissal = disabled | demoted

fn dismiss(conservator: TestClient, id: Str, how: Dismissal) {
  match how {
    :disabled => conservator.send(Server.people.set_disabled(id, true))
    :demoted => conservator.send(Server.people.set_role(id, :guide))
  }
}

// Returns the code in their link.
fn invite_as(conservator: TestClient, name: Str, role: Role) -> Text {
  since = checkpoint()
  conservator.send(Server.people.invite(name, "{name}@example.com", role))
  mailed_code(name, since)
}

fn join_with(code: Str) {
  anonymous().send(Server.reset.set_password(code, "a-password"))
}

test "a conservator who's disabled or demoted can't get back in by their own invitation" {
  play(() => {
    (cora, (dan, dan_id)) = (signed_in("admin"), invited("dan", :conservator))
    code = invite_as(dan, "dan.again", :conservator)
    dismiss(cora, dan_id, each(:disabled, :demoted))
    expect join_with(code) fails e and e.code == "bad-link"
  })
}

test "just their own open invitations end, for good, and those people can be invited afresh"
    with test_tabs {
  play(() => {
    (dan, _) = invited("dan", :conservator)
    (eves, fays) = (invite_as(dan, "eve", :conservator), invite_as(dan, "fay", :guide))
    _ = invite_as(dan, "gus", :guide)
    join_with(invite_as(dan, "hal", :guide))
    guss = invite_as(signed_in("admin"), "gus", :guide)
    kill()
    start([])

    cora = signed_in("admin")
    office = cora.open_tab("/people")
    (dismissing, restoring) = each(("Disable", "Enable"), ("Make a guide", "Make a conservator"))
    for choice in [dismissing, restoring] {
      office.click("Change dan@example.com")
      office.click(choice)
      expect office.texts(css("tbody tr > :first-child")) == ["Conservator", "dan", "gus", "hal"]
      for code in [eves, fays] { expect join_with(code) fails e and e.code == "bad-link" }
    }

    join_with(guss)
    join_with(invite_as(cora, "eve", :guide))
    join_with(invite_as(cora, "fay", :guide))
    for name in ["eve", "fay", "gus", "hal"] {
      expect not signed_in(name).send(Server.account.me()).is_conservator
    }
  })
}

test "a link that the invitee asked to have sent again ends too" {
  play(() => {
    (cora, (dan, dan_id)) = (signed_in("admin"), invited("dan", :conservator))
    _ = invite_as(dan, "eve", :conservator)
    wait(11m)
    since = checkpoint()
    anonymous().send(Server.reset.send_link("eve@example.com"))
    code = mailed_code("eve", since)
    dismiss(cora, dan_id, each(:disabled, :demoted))
    expect join_with(code) fails e and e.code == "bad-link"
  })
}

test "if a dismissal races with a joining and a new invitation, none is left open" {
  play(() => {
    (cora, (dan, dan_id)) = (signed_in("admin"), invited("dan", :conservator))
    (code, how) = (invite_as(dan, "eve", :conservator), each(Dismissal.disabled, :demoted))
    _ = simulate(only: [], () => tasks.map_index(3, i => {
      match i {
        0 => dismiss(cora, dan_id, how)
        1 => _ = dan.post_call(Server.people.invite("fay", "fay@example.com", :conservator))
        else => _ = anonymous().post_call(Server.reset.set_password(code, "a-password"))
      }
    }))

    expect not cora.send(Server.people.list()).any(person => person.is_invited)
  })
}

// ## Against a plain list of people
// The model is written from NOTES.md. The first conservator isn't in it, and is never changed.

type Who = dan | eve | fay | gus

// An invitation with no sender is the first conservator's, and so is one whose sender can't invite.
type Action =
  | invite(Who, Role, sender: Who?)
  | join(Who)
  | withdraw(Who)
  | set_role(Who, Role)
  | set_disabled(Who, Bool)
  | crash

type Actions = List<Action> where it.size <= 8

type Standing = absent | invited(sender: Who?) | joined

// `code` is from the last link that they were sent. Disabling someone ends theirs.
data Account {
  standing: Standing = :absent,
  role: Role = :guide,
  is_disabled: Bool = false,
  code: Text? = none,
}

fn Account.may_invite(self) -> Bool {
  @standing is :joined and @role is :conservator and not @is_disabled
}

fn Account.remove(edit self) { self = Account { code: @code } }

fn take_action(cora: TestClient, edit accounts: List<Account>, action: Action) {
  match action {
    :invite(who, role, wanted) => {
      if accounts[Int(who)].standing is :joined or accounts[Int(who)].is_disabled { return }
      sender = if wanted is some(other) and accounts[Int(other)].may_invite() {
        wanted
      } else {
        none
      }

      code = invite_as(signed_in(sender?.name else "admin"), who.name, role)
      accounts[Int(who)] = Account { standing: :invited(sender), role, code }
    }
    :join(who) => {
      edit account = accounts[Int(who)]
      code = account.code.take() else return
      if account.standing is :invited(_) {
        join_with(code)
        account.standing = :joined
      } else {
        expect join_with(code) fails e and e.code == "bad-link"
      }
    }
    :withdraw(who) => {
      if accounts[Int(who)].standing is not :invited(_) { return }
      cora.send(Server.people.withdraw(id_of(cora, who.name)))
      accounts[Int(who)].remove()
    }
    :set_role(who, role) => {
      if accounts[Int(who)].standing is :absent { return }
      cora.send(Server.people.set_role(id_of(cora, who.name), role))
      accounts[Int(who)].role = role
    }
    :set_disabled(who, is_disabled) => {
      if accounts[Int(who)].standing is :absent { return }
      cora.send(Server.people.set_disabled(id_of(cora, who.name), is_disabled))
      accounts[Int(who)].is_disabled = is_disabled
      if is_disabled { accounts[Int(who)].code = none }
    }
    :crash => {
      kill()
      start([])
    }
  }
}

test "an invitation lasts just while whoever last sent it is a conservator, and isn't disabled" (
  early: Actions,
  how: Dismissal,
  late: Actions,
) {
  set_time_limit(3m)
  play(() => {
    cora = signed_in("admin")
    opening: List<Action> = [
      :invite(:dan, :conservator, none),
      :join(:dan),
      :invite(:eve, :conservator, :dan),
      :invite(:fay, :guide, :dan),
    ]

    dismissal: Action = if how is :disabled {
      :set_disabled(:dan, true)
    } else {
      :set_role(:dan, :guide)
    }

    var accounts = Who.all.map(_ => Account {})
    for action in opening + early + [dismissal] + late + Who.all.map(who => Action.join(who)) {
      take_action(cora, edit accounts, action)
      for i in 0..accounts.size {
        if accounts[i].standing is :invited(some(sender))
            and not accounts[Int(sender)].may_invite() {
          accounts[i].remove()
        }
      }

      listed = cora.send(Server.people.list()).filter(person => person.may_change)
      expect listed.map(it => (it.name, it.is_invited)).sorted()
        == Who.all
          .filter(who => accounts[Int(who)].standing is not :absent)
          .map(who => (Text(who.name), accounts[Int(who)].standing is not :joined))
    }
  })
}
