// The first screen, which is a household's own freezer.
import icons { Icon }
import locale
import ../../share/foods { Food }
import ../../share/forecasting { Forecast }
import ../../src/handovers
import ../../src/households
import ../../src/stocks
import ./freezer_table { FreezerTable }
import ./layout { Shell }
import ./stock_forms { AddFoodDialog, UpdateFoodDialog }

view FreezerScreen() at "/" in Shell {
  live profile = await Server.households.mine()
  live outlook = await Server.stocks.outlook()
  live outstanding = await Server.handovers.totals()
  live forecasts = @outlook.forecasts
  live unlisted = Food.all.filter(food => not @forecasts.any(it => it.food == food))
  var is_adding = false
  var updating: Food? = none

  <title>"Your freezer"</title>
  <header>
    <hgroup>
      <h1>"Your freezer"</h1>
      <p>"{@profile.name}, {@profile.community}. Only your household sees these counts."</p>
    </hgroup>
    if not @forecasts.is_empty() { <a class="button" href="/matches">"Find a trade"</a> }
    <button class="primary" disabled={@unlisted.is_empty()} on.click={@is_adding = true}>
      <Icon name={icons.plus}/>"Add food"
    </button>
  </header>
  if @forecasts.is_empty() {
    <div class="empty">
      <Icon name={icons.refrigerator}/>
      <h2>"What have you put away?"</h2>
      <p>
        "Add each food that you have or have run out of, and see if it lasts until next season."
      </p>
    </div>
  } else {
    <Totals forecasts={@forecasts}/>
    <UpdateReminder forecasts={@forecasts}/>
    <FreezerTable forecasts={@forecasts} on.update={@updating = value}/>
  }

  if @is_adding {
    <AddFoodDialog
      unlisted={@unlisted}
      outstanding={@outstanding}
      today={@outlook.today}
      on.close={@is_adding = false}
    />
  }
  if @forecasts.first_where(it => it.food == @updating) is some(forecast) {
    <UpdateFoodDialog forecast={forecast} outstanding={@outstanding} on.close={@updating = none}/>
  }
}

view Totals(forecasts: List<Forecast>) {
  live spares = forecasts.filter_map(it => if it.standing is :spare(n) { some(n) } else { none })
  live shortages = forecasts.filter_map(it => if it.standing is :short(n) { some(n) } else { none })
  live first_out =
    forecasts.filter(it => it.standing is :short(_)).min_by(it => it.weeks_lasting else 0)

  <dl class="stats">
    <div><dt>"To spare"</dt><dd>{@spares.sum().with_noun("package", "packages")}</dd></div>
    <div><dt>"Short by"</dt><dd>{@shortages.sum().with_noun("package", "packages")}</dd></div>
    <div><dt>"First to run out"</dt><dd>{@first_out?.food.label else "Nothing"}</dd></div>
  </dl>
}

view UpdateReminder(forecasts: List<Forecast>) {
  live due = forecasts.filter(it => it.standing is :needs_new_date).map(it => it.food.noun())

  if not @due.is_empty() {
    <p class="alert warning">
      "Update your {locale.list(@due)}. None of it is spare or short until you say how much you eat and when you expect more."
    </p>
  }
}
