// The form with which any neighbor lists a business.
import editing { Draft }
import router
import ../../src/businesses { Details }
import ../../src/directory
import ./details_fields { DetailsFields }
import ./layout { Shell }
import ./lookalikes { Likeness, look_alike }

// `request` is the id of a request that the reader is on their way to answering.
view AddBusinessScreen(request: Text? = none) at "/add" in Shell {
  live entries = await Server.directory.list()
  var draft = Draft<Details>.blank()
  live listed = @entries.map(entry => (entry, Likeness(entry.details.name, entry.details.phone)))
  live typed = Likeness(@draft.name.text(), @draft.phone.text())
  live similar = @listed.filter(it => look_alike(@typed, it.1)).map(it => it.0)

  <title>"Add a business"</title>
  <hgroup>
    <h1>"Add a business"</h1>
    <p>"Every neighbor will see it. After this, only a moderator can change it."</p>
  </hgroup>
  <form
    class="card short-form"
    edits={edit @draft}
    key={1}
    on.submit={
      id = await Server.businesses.add(form)
      router.push(business_address(id, request))
    }
  >
    <DetailsFields details={edit @draft}/>
    if not @similar.is_empty() {
      <div class="alert similar" role="status">
        <div class="row">
          "Is it already listed?"
          for entry in @similar {
            <a href={business_address(entry.id, request)}>{entry.details.name}</a>
          }
        </div>
      </div>
    }
    <footer>
      <button
        type="button"
        on.click={router.push(
          if request is some(request_id) { "/requests/{request_id}/recommend" } else { "/" }
        )}
      >
        "Cancel"
      </button>
      <button class="primary">"Add business"</button>
    </footer>
  </form>
}

fn business_address(id: Str, request: Text?) -> Href {
  request_id = request else return "/businesses/{id}"
  "/businesses/{id}?request={request_id}"
}
