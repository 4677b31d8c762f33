// Sending a correction, and dealing with one.
import calls
import icons { Icon }
import widgets/dialog
import widgets/toasts
import ../../src/corrections { SignedCorrection }

pub view CorrectionButton(business_id: Text) {
  var is_open = false

  <button class="ghost" on.click={@is_open = true}>
    <Icon name={icons.flag}/>"Suggest a correction"
  </button>
  if @is_open {
    <dialog.Dialog aria-label="Correction" on.close={@is_open = false}>
      <CorrectionForm business_id={business_id} on.close={@is_open = false}/>
    </dialog.Dialog>
  }
}

view CorrectionForm(business_id: Text, on.close) {
  <form
    on.submit={
      await Server.corrections.send(business_id, form)
      toasts.show("Thank you. A moderator will take a look.", kind: :success)
      on.close()
    }
  >
    <h2>"Help keep the list tidy"</h2>
    <p class="muted">
      "A wrong number? Closed down? Listed twice? Only moderators will read this."
    </p>
    <div><label>"What needs fixing?" <textarea name="text" required></textarea></label></div>
    <footer>
      <button type="button" on.click={on.close()}>"Cancel"</button>
      <button class="primary">"Send"</button>
    </footer>
  </form>
}

pub view CorrectionRow(signed: SignedCorrection, business_name: Str) {
  live decision = calls.deciding_on(signed.correction)

  <li>
    <span class="trade-tile"><Icon name={icons.flag}/></span>
    <div>
      <a href="/listings/{signed.correction.business_id}">{business_name}</a>
      <small>"{signed.author} says: “{signed.correction.text}”"</small>
    </div>
    <button
      aria-label="Done with {signed.author}'s correction to {business_name}"
      on.click={await Server.corrections.resolve(@decision.seen)}
    >
      "Done"
    </button>
  </li>
}
