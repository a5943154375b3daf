// A sheet's status, and the buttons that change it.
import calls
import widgets/dialog
import widgets/toasts
import ../../share/report { Status, Step }
import ../../src/register { ShownSheet, Version }
import ../../src/review
import ../../src/sheets
import ./layout { DialogButtons }
import ./words

table tone(status: Status) -> Literal {
  :waiting   => "warning"
  :accepted  => "success"
  :returned  => "danger"
  :withdrawn => "muted"
}

pub view StatusBadge(status: Status) {
  <span class="badge {tone(status)}">{words.status(status)}</span>
}

// `steps` are those that the server has offered this person.
pub view SheetButtons(sheet: ShownSheet, steps: List<Step>) {
  live decision = calls.deciding_on(Version { id: sheet.id, revision: sheet.revision })
  live which = "{sheet.guide}'s sheet for {sheet.room}, {words.day_and_year(sheet.report.date)}"
  var is_returning = false

  <div class="row">
    if steps.has(:accept) {
      <button
        class="primary"
        aria-label="Accept {@which}"
        on.click={await Server.review.accept(@decision.seen)}
      >
        "Accept"
      </button>
    }
    if steps.has(:send_back) {
      <button aria-label="Return {@which}" on.click={@is_returning = true}>"Return…"</button>
    }
    if steps.has(:correct) {
      <a class="button" href="/sheets/{sheet.id}/correct">"Correct"</a>
    }
    if steps.has(:withdraw) {
      <button
        class="ghost"
        on.click={
          detail = "It will stay in the record, but its light won't count. This can't be undone."
          if await dialog.confirm(
            "Withdraw this sheet?",
            detail: detail,
            accept: "Withdraw it",
            is_destructive: true,
          ) {
            await Server.sheets.withdraw(@decision.seen)
          }
        }
      >
        "Withdraw"
      </button>
    }
  </div>
  if @is_returning {
    <dialog.Dialog aria-label="Return this sheet" on.close={@is_returning = false}>
      <h2>"Return this sheet"</h2>
      <p class="muted">"{@which} won't count until it's handed in again."</p>
      <form
        on.submit={
          await Server.review.send_back(@decision.seen, form)
          @is_returning = false
          toasts.show("The sheet has gone back to {sheet.guide}.")
        }
      >
        <div>
          <label>"What needs putting right?" <textarea name="reason" autofocus></textarea></label>
        </div>
        <DialogButtons label="Return it" on.cancel={@is_returning = false}/>
      </form>
    </dialog.Dialog>
  }
}
