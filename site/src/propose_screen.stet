// Where a household puts an offer together. A match links here with its amounts in the address.
import calls
import router
import ../../share/foods { Food }
import ../../share/terms { Amount, Listing, Lot, Terms }
import ../../src/neighbors
import ../../src/offers { Note }
import ../../src/stocks
import ./layout { Field, Shell }
import ./trade_sides { BarterReminder, TradeSides }

// One half of the form, as it's being filled in.
data Pick { food: Food?, packages: Amount? }

fn Pick.lot(self) -> Lot? { Lot { food: try @food, packages: try @packages } }

fn Pick.lacks_amount(self) -> Bool { @food is not none and @packages is none }

view ProposeScreen(
  id: Text,
  give: Food? = none,
  get: Food? = none,
  packages: Amount? = none,
) at "/neighbors/{id}" in Shell {
  live neighbor = await Server.neighbors.one(id)
  live outlook = await Server.stocks.outlook()
  var giving = Pick { food: give, packages }
  var getting = Pick { food: get, packages }
  live deal = terms_for(@giving, @getting)

  fn propose(note: Note) {
    chosen = @deal
      else fail calls.invalid("Choose one food for a gift, or two different foods for a swap.")
    offer_id = await Server.offers.propose(id, chosen, note)
    router.push("/offers/{offer_id}")
  }

  <title>"Make an offer"</title>

  // allow(unchecked-edit): This form only adds an offer, and replaces nothing.
  <form class="reading-width" on.submit={await propose(form)}>
    <hgroup>
      <h1>"Make an offer to {@neighbor.name}"</h1>
      <p>"Choose a food on both sides for a swap, or on one side for a gift."</p>
    </hgroup>
    <Picker verb="give" pick={edit @giving} giver={@outlook.listing} receiver={@neighbor.listing}/>
    <Picker verb="get" pick={edit @getting} giver={@neighbor.listing} receiver={@outlook.listing}/>
    if @deal is some(chosen) {
      if @outlook.listing.objection("You", chosen.gives) is some(reason) {
        <p class="alert warning">{reason}</p>
      } else if @neighbor.listing.objection(@neighbor.name, chosen.gets) is some(reason) {
        <p class="alert warning">{reason}</p>
      } else {
        <TradeSides deal={chosen} forecasts={@outlook.forecasts}/>
      }
    }
    <label>
      "A note, if you like"
      <textarea name="note" placeholder="When it was put up, or when you could meet"></textarea>
    </label>
    if @deal?.is_swap() == true { <BarterReminder/> }
    <footer>
      <button type="button" on.click={router.push("/matches")}>"Cancel"</button>
      <button class="primary">"Send the offer"</button>
    </footer>
  </form>
}

// A swap with one amount missing mustn't be taken for a gift.
fn terms_for(giving: Pick, getting: Pick) -> Terms? {
  if giving.lacks_amount() or getting.lacks_amount() { return none }
  (gives, gets) = (giving.lot(), getting.lot())
  if gives?.food == gets?.food { none } else { Terms { gives, gets } }
}

view Picker(verb: Str, edit pick: Pick, giver: Listing, receiver: Listing) {
  // What was chosen stays on the list if it stops being spare, so that the form can say so.
  live choices = Food.all.filter(food => giver.spare(food) > 0 or food == @pick.food)

  fn suggest_amount() {
    food = @pick.food else return
    @pick.packages = max(1, min(giver.spare(food), receiver.shortage(food)))
  }

  <div class="picker">
    <label>
      "Food to {verb}"
      <select value={edit @pick.food} on.change={suggest_amount()}>
        <option value="">"Nothing"</option>
        for food in @choices {
          <option value={food.name}>{choice_text(food, giver, receiver)}</option>
        }
      </select>
    </label>
    if @pick.food is not none {
      <Field label="Packages to {verb}" type="number" min="1" value={edit @pick.packages} required/>
    }
  </div>
}

fn choice_text(food: Food, giver: Listing, receiver: Listing) -> Text {
  spare: Text = "{food.label} ({food.package}): {giver.spare(food)} spare"
  if receiver.shortage(food) > 0 { "{spare}, {receiver.shortage(food)} needed" } else { spare }
}
