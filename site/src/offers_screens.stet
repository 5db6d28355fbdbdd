// All of a household's offers, and one by itself.
import icons { Icon }
import ../../share/forecasting { Forecast }
import ../../src/handovers
import ../../src/offers { OfferView }
import ../../src/stocks
import ./layout { Shell }
import ./offer_card { OfferCard }

view OffersScreen() at "/offers" in Shell {
  live all = await Server.offers.list()
  live to_hand_over = await Server.handovers.list()
  live outlook = await Server.stocks.outlook()

  // An offer that comes later may take the place of one that's being read, so its Accept asks
  // first.
  var ids_at_opening = Set.of(@all.map(it => it.id))

  <title>"Offers"</title>
  <header>
    <hgroup><h1>"Offers"</h1><p>"Nothing leaves a freezer until an offer is accepted."</p></hgroup>
  </header>
  if @all.is_empty() {
    <div class="empty">
      <Icon name={icons.inbox}/>
      <h2>"No offers yet"</h2>
      <p>"The swaps and gifts that you or your neighbors propose will be here."</p>
    </div>
  }
  <OfferGroup
    title="Waiting for you"
    shown={@all.filter(it => it.stage == :yours_to_answer)}
    forecasts={@outlook.forecasts}
    ids_at_opening={@ids_at_opening}
  />
  <OfferGroup title="To hand over" shown={@to_hand_over} forecasts={@outlook.forecasts}/>
  <OfferGroup
    title="Waiting for them"
    shown={@all.filter(it => it.stage == :theirs_to_answer)}
    forecasts={@outlook.forecasts}
  />
  <OfferGroup
    title="Traded"
    shown={@all.filter(it => it.stage == :accepted and not it.is_to_hand_over)}
    forecasts={@outlook.forecasts}
  />
  <OfferGroup
    title="Closed"
    shown={@all.filter(it => it.stage is :declined | :withdrawn | :expired)}
    forecasts={@outlook.forecasts}
  />
}

view OfferGroup(
  title: Str,
  shown: List<OfferView>,
  forecasts: List<Forecast>,
  ids_at_opening: Set<Text> = Set(),
) {
  if shown.is_empty() { return }

  <section class="group">
    <h2>{title}</h2>
    <div class="cards">
      for offer in shown {
        <OfferCard
          offer={offer}
          forecasts={forecasts}
          asks_first={not ids_at_opening.has(offer.id)}
        />
      }
    </div>
  </section>
}

view OfferScreen(id: Text) at "/offers/{id}" in Shell {
  live offer = await Server.offers.one(id)
  live outlook = await Server.stocks.outlook()

  <title>"An offer"</title>
  <div class="stack reading-width">
    <a href="/offers">"All offers"</a>
    <h1>"A trade with {@offer.partner_name}"</h1>
    <OfferCard offer={@offer} forecasts={@outlook.forecasts} asks_first={false}/>
  </div>
}
