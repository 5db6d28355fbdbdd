// What a household gives and gets in a trade, and how long that leaves its food lasting.
import icons { Icon }
import ../../share/foods { Food }
import ../../share/stock { eaten_in, weeks_lasting }
import ../../share/terms { Lot, Terms }
import ../../src/stocks { Forecast }
import ./food_views { FoodIcon, weeks_text }

// A trade that's done is already in the forecasts, and one that's off never will be.
pub table Progress | give: Str              | get: Str {
  planned          | "You give"             | "You get"
  done             | "You gave"             | "You got"
  off              | "You would have given" | "You would have gotten"
}

pub view TradeSides(deal: Terms, forecasts: List<Forecast>, progress: Progress = :planned) {
  <div class="sides">
    if deal.gives is some(lot) {
      <Side lot={lot} label={progress.give}>
        <Effect food={lot.food} gain={-lot.packages} forecasts={forecasts} progress={progress}/>
      </Side>
    }
    if deal.is_swap() { <Icon name={icons.arrow_left_right} class="arrows"/> }
    if deal.gets is some(lot) {
      <Side lot={lot} label={progress.get}>
        <Effect food={lot.food} gain={lot.packages} forecasts={forecasts} progress={progress}/>
      </Side>
    }
  </div>
}

view Side(lot: Lot, label: Str, children: view()) {
  <div class="trade-side">
    <FoodIcon food={lot.food}/>
    <div class="two-lines">
      <small class="direction">{label}</small>
      <b class="lot">{lot.label()}</b>
      <small>"Each is a {lot.food.package}"</small>
      children()
    </div>
  </div>
}

view Effect(food: Food, gain: Int, forecasts: List<Forecast>, progress: Progress) {
  forecast = forecasts.first_where(it => it.food == food) else return
  packages = forecast.entry.packages + if progress == :planned { gain } else { 0 }

  if progress == :off or packages < 0 { return }

  if weeks_lasting(packages, forecast.entry.per_week) is some(weeks) {
    <span class="lasts">
      if progress == :done {
        "Now lasts " <b>{weeks_text(weeks)}</b>
      } else {
        "Lasts {forecast.weeks_lasting else 0} → " <b>{weeks_text(weeks)}</b>
      }
    </span>
  }
  <Verdict forecast={forecast} packages={packages}/>
}

view Verdict(forecast: Forecast, packages: Int) {
  live shortage = eaten_in(forecast.weeks_to_harvest, forecast.entry.per_week) - packages

  if forecast.standing is :needs_new_date {
    <a class="lasts" href="/">"Update it in your freezer"</a>
  } else if @shortage > 0 {
    <span class="status warning">"{@shortage.with_commas()} short before the harvest"</span>
  } else {
    <span class="status success">"Enough until the harvest"</span>
  }
}
