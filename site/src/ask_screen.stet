// The form with which a neighbor asks for a recommendation.
import router
import ../../share/asking { days_open }
import ../../share/trades { Trade }
import ../../src/requests
import ./layout { Shell }

view AskScreen(trade: Trade? = none) at "/ask" in Shell {
  <title>"Ask the neighbors"</title>
  <hgroup>
    <h1>"Ask the neighbors"</h1>
    <p>
      "Every neighbor can read your request. It can't be edited, and it's open for {days_open} days unless you close it sooner."
    </p>
  </hgroup>
  <form
    class="card short-form"
    on.submit={
      // allow(unchecked-edit): the form adds a request, and its trade is only a suggestion.
      id = await Server.requests.ask(form)
      router.replace("/requests/{id}")
    }
  >
    <div>
      <label>
        "Trade"
        <select name="trade" value={trade?.name else ""} required>
          <option value="">"Choose one"</option>
          for choice in Trade.all { <option value={choice.name}>{choice.label}</option> }
        </select>
      </label>
    </div>
    <div><label>"What do you need?" <textarea name="need" required></textarea></label></div>
    <footer>
      <button type="button" on.click={router.push("/requests")}>"Cancel"</button>
      <button class="primary">"Post request"</button>
    </footer>
  </form>
}
