// The conservator's forms for a room.
import editing { Draft }
import icons { Icon }
import widgets/dialog
import widgets/menus
import ../../src/rooms { ListedRoom }
import ./layout { DialogButtons, Field }

const allowance_hint = "Lux multiplied by hours. An hour at 200 lux spends 200."
const usual_hint = "What the meter reads on an ordinary day, with the shutters open."

pub view NewRoomDialog(on.close) {
  <dialog.Dialog aria-label="Add a room" on.close={on.close()}>
    <h2>"Add a room"</h2>
    <form
      on.submit={
        _ = await Server.rooms.add(form)
        form.reset()
        await on.close()
      }
    >
      <Field label="Name" name="name" required autofocus/>
      <Field label="What's at risk" name="fabrics" placeholder="Silk damask hangings, 1760s"/>
      <Field
        label="Usual brightness, in lux"
        hint={usual_hint}
        name="usual_lux"
        inputmode="numeric"
        required
      />
      <Field
        label="Yearly allowance, in lux-hours"
        hint={allowance_hint}
        name="allowance"
        inputmode="numeric"
        required
      />
      <DialogButtons label="Add the room" on.cancel={on.close()}/>
    </form>
  </dialog.Dialog>
}

type Subject = allowance | details

pub view RoomMenu(room: ListedRoom) {
  var changing: Subject? = none

  <menus.Menu>
    view label() { "Change" <Icon name={icons.chevron_down}/> }
    <menus.MenuItem on.click={@changing = :allowance}>"Allowance…"</menus.MenuItem>
    <menus.MenuItem on.click={@changing = :details}>"Name and usual brightness…"</menus.MenuItem>
    <menus.MenuItem on.click={await Server.rooms.set_retired(room.id, not room.is_retired)}>
      if room.is_retired { "Bring this room back" } else { "Retire this room" }
    </menus.MenuItem>
  </menus.Menu>
  if @changing == :allowance {
    <AllowanceDialog room={room} on.close={@changing = none}/>
  }
  if @changing == :details { <DetailsDialog room={room} on.close={@changing = none}/> }
}

view AllowanceDialog(room: ListedRoom, on.close) {
  var draft = Draft.of(room.allowance)

  <dialog.Dialog aria-label="Change the allowance" on.close={on.close()}>
    <h2>"Change the allowance"</h2>
    <p class="muted">
      "It applies to all of this year and to later ones. Past years keep their own."
    </p>
    <form
      edits={edit @draft}
      key={room.id}
      on.submit={
        await Server.rooms.set_allowance(room.id, form)
        await on.close()
      }
    >
      <Field
        label="Yearly allowance, in lux-hours"
        hint={allowance_hint}
        value={edit @draft}
        inputmode="numeric"
        required
        autofocus
      />
      <Field label="Reason" hint="The guides can read this." name="reason"/>
      <DialogButtons label="Save" on.cancel={on.close()}/>
    </form>
  </dialog.Dialog>
}

view DetailsDialog(room: ListedRoom, on.close) {
  var draft = Draft.of(room.details)

  <dialog.Dialog aria-label="Change the room" on.close={on.close()}>
    <h2>"Change the room"</h2>
    <form
      edits={edit @draft}
      key={room.id}
      on.submit={
        await Server.rooms.set_details(room.id, form)
        await on.close()
      }
    >
      <Field label="Name" value={edit @draft.name} required autofocus/>
      <Field label="What's at risk" value={edit @draft.fabrics}/>
      <Field
        label="Usual brightness, in lux"
        hint={usual_hint}
        value={edit @draft.usual_lux}
        inputmode="numeric"
        required
      />
      <DialogButtons label="Save" on.cancel={on.close()}/>
    </form>
  </dialog.Dialog>
}
