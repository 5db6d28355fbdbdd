// What a household gives and gets in a trade, and how long that leaves its food lasting.
import icons { Icon }
import ../../share/foods { Food }
import ../../share/forecasting { Forecast, Standing }
import ../../share/terms { Lot, Terms }
import ./food_views { FoodIcon, weeks_text }

// A trade that's agreed or done is already in the forecasts, and one that's off never will be.
pub table Progress | give: Str              | get: Str {
  planned          | "You give"             | "You get"
  agreed           | "You give"             | "You get"
  done             | "You gave"             | "You got"
  off              | "You would have given" | "You would have gotten"
}

pub view TradeSides(deal: Terms, forecasts: List<Forecast>, progress: Progress = :planned) {
  <div class="sides">
    if deal.gives is some(lot) {
      <Side lot={lot} label={progress.give}>
        <Effect food={lot.food} deal={deal} forecasts={forecasts} progress={progress}/>
      </Side>
    }
    if deal.is_swap() { <Icon name={icons.arrow_left_right} class="arrows"/> }
    if deal.gets is some(lot) {
      <Side lot={lot} label={progress.get}>
        <Effect food={lot.food} deal={deal} forecasts={forecasts} progress={progress}/>
      </Side>
    }
  </div>
}

view Side(lot: Lot, label: Str, children: view()) {
  <div class="trade-side">
    <FoodIcon food={lot.food}/>
    <div class="two-lines">
      <small class="direction">{label}</small>
      <b class="lot">{lot.label()}</b>
      <small>"Each is a {lot.food.package}"</small>
      children()
    </div>
  </div>
}

view Effect(food: Food, deal: Terms, forecasts: List<Forecast>, progress: Progress) {
  if progress == :off { return }

  current = forecasts.first_where(it => it.food == food) else return
  traded = (if progress == :planned { current.after_trade(deal) } else { current }) else return

  if traded.weeks_lasting is some(weeks) {
    <span class="lasts">
      if progress is :agreed | :done {
        "Now lasts " <b>{weeks_text(weeks)}</b>
      } else {
        "Lasts {current.weeks_lasting else 0} → " <b>{weeks_text(weeks)}</b>
      }
    </span>
  }
  <Verdict standing={traded.standing}/>
}

view Verdict(standing: Standing) {
  match standing {
    :needs_new_date => <a class="lasts" href="/">"Update it in your freezer"</a>
    :short(packages) => <span class="status warning">
      "{packages.with_commas()} short before the harvest"
    </span>
    :enough | :spare(_) => <span class="status success">"Enough until the harvest"</span>
  }
}

pub view BarterReminder() {
  <small class="muted">
    "Fish and game rules limit the barter of some harvests. Check that yours may be swapped."
  </small>
}
