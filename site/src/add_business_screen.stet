// The form with which any neighbor lists a business.
import editing { Draft }
import router
import ../../share/trades { Trade }
import ../../src/businesses { Details }
import ./layout { Field, Shell }

view AddBusinessScreen() at "/add" in Shell {
  var draft = Draft<Details>.blank()

  <title>"Add a business"</title>
  <hgroup>
    <h1>"Add a business"</h1>
    <p>"Every neighbor will see it. After this, only a moderator can change it."</p>
  </hgroup>
  <form
    class="card short-form"
    edits={edit @draft}
    key={1}
    on.submit={
      id = await Server.businesses.add(form)
      router.push("/businesses/{id}")
    }
  >
    <DetailsFields details={edit @draft}/>
    <footer>
      <button type="button" on.click={router.push("/")}>"Cancel"</button>
      <button class="primary">"Add business"</button>
    </footer>
  </form>
}

pub view DetailsFields(edit details: Draft<Details>) {
  <Field label="Business name" value={edit @details.name} required autocomplete="off"/>
  <div>
    <label>
      "Trade"
      <select value={edit @details.trade} required>
        <option value="">"Choose one"</option>
        for trade in Trade.all { <option value={trade.name}>{trade.label}</option> }
      </select>
    </label>
  </div>
  <Field label="Phone (optional)" type="tel" value={edit @details.phone} autocomplete="off"/>
  <div>
    <label>"What they do (optional)" <textarea value={edit @details.about}></textarea></label>
  </div>
}
