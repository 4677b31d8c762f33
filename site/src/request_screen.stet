// One request, and what the neighbors recommend.
import router
import widgets/dialog
import ../../src/requests { RequestPage }
import ./candidate_card { CandidateCard }
import ./layout { Shell }
import ./request_words { tally }
import ./review_cards { Byline }
import ./trade_icon { TradeIcon }
import ./your_answer { YourAnswer }

view RequestScreen(id: Text) at "/requests/{id}" in Shell {
  live page = await Server.requests.page(id)

  <title>"Request: {@page.request.trade.label}"</title>
  <header class="masthead">
    <span class="trade-tile"><TradeIcon trade={@page.request.trade}/></span>
    <hgroup><h1>"Request: {@page.request.trade.label}"</h1></hgroup>
  </header>
  if not @page.request.is_open { <p class="alert warning">"This request is closed."</p> }
  <Question page={@page}/>
  if @page.own is some(own) { <YourAnswer request_id={id} own={own}/> }
  <header>
    <h2 class="tally">{tally(@page.request)}</h2>
    if @page.may_answer {
      <a class="button" class.primary={@page.own is none} href="/requests/{id}/recommend">
        if @page.own is none { "Recommend a business" } else { "Recommend another instead" }
      </a>
    }
  </header>
  for candidate in @page.candidates { <CandidateCard candidate={candidate}/> }
}

view Question(page: RequestPage) {
  fn close() {
    is_sure = await dialog.confirm(
      "Close your request?",
      detail: "Its recommendations stay, but it can't be answered or reopened.",
      accept: "Close it",
    )
    if is_sure { await Server.requests.close(page.request.id) }
  }

  fn delete() {
    is_sure = await dialog.confirm(
      "Delete this request?",
      detail: "Its recommendations are deleted too. The reviews stay.",
      accept: "Delete it",
      is_destructive: true,
    )
    if not is_sure { return }
    await Server.requests.delete(page.request.id)
    router.replace("/requests")
  }

  <article class="card review question">
    <Byline author={page.request.asker} date={page.request.asked_at}/>
    <p class="comment need">{page.request.need}</p>
    if page.may_delete {
      <div class="row">
        if page.may_close {
          <button class="small" on.click={await close()}>"Close request"</button>
        }
        <button class="small ghost" on.click={await delete()}>"Delete request"</button>
      </div>
    }
  </article>
}
