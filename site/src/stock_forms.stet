// The dialogs that add a food to the freezer, and update or remove one.
import calls
import editing { Draft }
import locale
import time { Date }
import widgets/dialog
import ../../share/foods { Food, Kind }
import ../../share/forecasting { Forecast }
import ../../src/handovers { Outstanding }
import ../../src/stocks
import ./count_checks { EstimateCheck, HandoverCheck, confirmation_for }
import ./layout { Field }

pub view AddFoodDialog(
  unlisted: List<Food>,
  outstanding: List<Outstanding>,
  today: Date,
  on.close,
) {
  var chosen = unlisted.first() else Food.salmon

  <dialog.Dialog aria-label="Add a food" on.close={on.close()}>
    // allow(unchecked-edit): This form only adds, and the date that it starts with is a suggestion.
    <form
      on.submit={
        await Server.stocks.add(form)
        on.close()
      }
    >
      <h2>"Add a food"</h2>
      <label>
        "Which food"
        <select name="food" value={edit @chosen}>
          for kind in Kind.all {
            <optgroup label={kind.label}>
              for food in unlisted if food.kind == kind {
                <option value={food.name}>{food.label}</option>
              }
            </optgroup>
          }
        </select>
      </label>
      <CountField food={@chosen} name="packages"/>
      <HandoverCheck food={@chosen} outstanding={outstanding} needed={:handovers}/>
      <RateField name="per_week"/>
      <HarvestField name="harvest" value={@chosen.usual_harvest(today)}/>
      <footer>
        <button type="button" on.click={on.close()}>"Cancel"</button>
        <button class="primary">"Add to freezer"</button>
      </footer>
    </form>
  </dialog.Dialog>
}

pub view UpdateFoodDialog(forecast: Forecast, outstanding: List<Outstanding>, on.close) {
  live food = forecast.food
  live decision = calls.deciding_on(forecast.entry)
  var draft = Draft.of(forecast.entry)
  live needed = confirmation_for(@draft, forecast.entry)

  action remove() {
    skip if running

    detail = "Neighbors will no longer see it as a spare or a shortage."
    if await dialog.confirm(
      "Stop listing {@food.noun()}?",
      detail: detail,
      accept: "Stop listing it",
      is_destructive: true,
    ) {
      await Server.stocks.remove(@food, @decision.seen)
      await on.close()
    }
  }

  <dialog.Dialog aria-label={@food.label} on.close={on.close()}>
    <form
      edits={edit @draft}
      key={@food}
      on.submit={
        await Server.stocks.update(@food, form)
        on.close()
      }
    >
      <hgroup>
        <h2>{@food.label}</h2>
        <p>
          "Last counted or traded on {locale.date(forecast.as_of)}. "
          if forecast.entry.per_week > 0 {
            "Each week's eating since then has been taken off."
          } else {
            "It's listed at 0 a week, so nothing has been taken off."
          }
        </p>
      </hgroup>
      <CountField food={@food} value={edit @draft.packages}/>
      <HandoverCheck food={@food} outstanding={outstanding} needed={@needed}/>
      <RateField value={edit @draft.per_week}/>
      <HarvestField value={edit @draft.harvest}/>
      <EstimateCheck shown={forecast.entry} needed={@needed}/>
      <footer>
        <button type="button" class="ghost danger apart" on.click={remove()}>"Remove"</button>
        <button type="button" on.click={on.close()}>"Cancel"</button>
        <button class="primary">"Save"</button>
      </footer>
    </form>
  </dialog.Dialog>
}

// ## The fields that both dialogs have

view CountField(food: Food, ...input) {
  <Field
    label="Packages you have"
    hint="Count a {food.package} as one. Enter 0 if you've run out."
    inputmode="numeric"
    required
    ...
  />
}

view RateField(...input) {
  <Field
    label="Packages you eat each week"
    hint="For one every other week, enter 0.5."
    inputmode="decimal"
    required
    ...
  />
}

view HarvestField(...input) {
  <Field
    label="When you expect more"
    hint="If you aren't sure, a later date keeps more for you."
    type="date"
    required
    ...
  />
}
