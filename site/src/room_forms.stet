// The conservator's forms for a room.
import widgets/dialog
import ../../src/rooms
import ./layout { Field }

const allowance_hint = "Lux multiplied by hours. An hour at 200 lux spends 200."
const usual_hint = "What the meter reads on an ordinary day, with the shutters open."

pub view NewRoomDialog(on.close) {
  <dialog.Dialog aria-label="Add a room" on.close={on.close()}>
    <h2>"Add a room"</h2>
    <form
      on.submit={
        _ = await Server.rooms.add(form)
        form.reset()
        await on.close()
      }
    >
      <Field label="Name" name="name" required autofocus/>
      <Field label="What's at risk" name="fabrics" placeholder="Silk damask hangings, 1760s"/>
      <Field
        label="Usual brightness, in lux"
        hint={usual_hint}
        name="usual_lux"
        inputmode="numeric"
        required
      />
      <Field
        label="Yearly allowance, in lux-hours"
        hint={allowance_hint}
        name="allowance"
        inputmode="numeric"
        required
      />
      <footer>
        <button type="button" on.click={on.close()}>"Cancel"</button>
        <button class="primary">"Add the room"</button>
      </footer>
    </form>
  </dialog.Dialog>
}
