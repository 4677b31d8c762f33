// One business, and what the neighbors say about it.
import icons { Icon }
import ../../src/businesses { Details }
import ./layout { Shell }
import ./trade_icon { TradeIcon }

view BusinessScreen(id: Text) at "/businesses/{id}" in Shell {
  live business = await Server.businesses.page(id)

  <title>{@business.details.name}</title>
  <Heading details={@business.details}/>
}

view Heading(details: Details) {
  <header class="masthead">
    <span class="trade-tile"><TradeIcon trade={details.trade}/></span>
    <hgroup>
      <h1>{details.name}</h1>
      <p>
        {details.trade.label}
        if not details.about.is_blank() { " · {details.about}" }
      </p>
    </hgroup>
    if not details.phone.is_empty() {
      <a class="button" href="tel:{details.phone}"><Icon name={icons.phone}/>{details.phone}</a>
    }
  </header>
}
