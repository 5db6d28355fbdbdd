// All of a household's offers, and one by itself.
import icons { Icon }
import ../../share/forecasting { Forecast }
import ../../src/handovers
import ../../src/offers { OfferView }
import ../../src/stocks
import ./layout { Shell }
import ./offer_buttons { AcceptOrDecline, HandedOver, NotHandedOverYet, Withdraw }
import ./offer_card { OfferCard }

view OffersScreen() at "/offers" in Shell {
  live all = await Server.offers.list()
  live to_hand_over = await Server.handovers.list()
  live outlook = await Server.stocks.outlook()
  var ids_at_opening = Set.of(@all.map(it => it.id))

  <title>"Offers"</title>
  <header>
    <hgroup><h1>"Offers"</h1><p>"Nothing leaves a freezer until an offer is accepted."</p></hgroup>
  </header>
  if @all.is_empty() {
    <div class="empty">
      <Icon name={icons.inbox}/>
      <h2>"No offers yet"</h2>
      <p>"The swaps and gifts that you or your neighbors propose will be here."</p>
    </div>
  }
  <OfferGroup
    title="Waiting for you"
    shown={@all.filter(it => it.stage == :yours_to_answer)}
    forecasts={@outlook.forecasts}
  >
    // An offer that has come since the screen was opened may have taken the place of one that was
    // being read, so its Accept asks first.
    view buttons(offer) {
      <AcceptOrDecline offer={offer} asks_first={not @ids_at_opening.has(offer.id)}/>
    }
  </OfferGroup>
  <OfferGroup title="To hand over" shown={@to_hand_over} forecasts={@outlook.forecasts}>
    view buttons(offer) { <HandedOver offer={offer}/> }
  </OfferGroup>
  <OfferGroup
    title="Waiting for them"
    shown={@all.filter(it => it.stage == :theirs_to_answer)}
    forecasts={@outlook.forecasts}
  >
    view buttons(offer) { <Withdraw offer={offer}/> }
  </OfferGroup>
  <OfferGroup
    title="Traded"
    shown={@all.filter(it => it.stage == :accepted and not it.is_to_hand_over)}
    forecasts={@outlook.forecasts}
  >
    view buttons(offer) { <NotHandedOverYet offer={offer}/> }
  </OfferGroup>
  <OfferGroup
    title="Closed"
    shown={@all.filter(it => it.stage is :declined | :withdrawn | :expired)}
    forecasts={@outlook.forecasts}
  />
}

view OfferGroup(
  title: Str,
  shown: List<OfferView>,
  forecasts: List<Forecast>,
  buttons: view(OfferView) = view(_) {},
) {
  if shown.is_empty() { return }

  <section class="group">
    <h2>{title}</h2>
    <div class="cards">
      for offer in shown {
        <OfferCard offer={offer} forecasts={forecasts}>buttons(offer)</OfferCard>
      }
    </div>
  </section>
}

view OfferScreen(id: Text) at "/offers/{id}" in Shell {
  live offer = await Server.offers.one(id)
  live outlook = await Server.stocks.outlook()

  <title>"An offer"</title>
  <div class="stack reading-width">
    <a href="/offers">"All offers"</a>
    <h1>"A trade with {@offer.partner_name}"</h1>
    <OfferCard offer={@offer} forecasts={@outlook.forecasts}>
      match @offer.stage {
        :yours_to_answer => <AcceptOrDecline offer={@offer}/>
        :theirs_to_answer => <Withdraw offer={@offer}/>
        :accepted if @offer.is_to_hand_over => <HandedOver offer={@offer}/>
        :accepted => <NotHandedOverYet offer={@offer}/>
        :declined | :withdrawn | :expired => {}
      }
    </OfferCard>
  </div>
}
