// The dialogs that add a food to the freezer, and update or remove one.
import calls
import editing { Draft }
import locale
import time { Date }
import widgets/dialog
import ../../share/foods { Food, Kind }
import ../../share/forecasting { Entry, Forecast }
import ../../src/handovers { Outstanding }
import ../../src/stocks
import ./layout { Field }

pub view AddFoodDialog(
  unlisted: List<Food>,
  outstanding: List<Outstanding>,
  today: Date,
  on.close,
) {
  var chosen = unlisted.first() else Food.salmon

  <dialog.Dialog aria-label="Add a food" on.close={on.close()}>
    // allow(unchecked-edit): This form only adds, and the date that it starts with is a suggestion.
    <form
      on.submit={
        await Server.stocks.add(form)
        on.close()
      }
    >
      <h2>"Add a food"</h2>
      <label>
        "Which food"
        <select name="food" value={edit @chosen}>
          for kind in Kind.all {
            <optgroup label={kind.label}>
              for food in unlisted if food.kind == kind {
                <option value={food.name}>{food.label}</option>
              }
            </optgroup>
          }
        </select>
      </label>
      <Field
        label="Packages you have"
        hint={package_hint(@chosen)}
        name="packages"
        inputmode="numeric"
        required
      />
      if outstanding.first_where(it => it.food == @chosen) is some(totals) {
        <HandoverCheck key={totals} totals={totals} is_required={true}/>
      }
      <Field
        label="Packages you eat each week"
        hint={per_week_hint}
        name="per_week"
        inputmode="decimal"
        required
      />
      <Field
        label="When you expect more"
        hint={harvest_hint}
        name="harvest"
        type="date"
        value={@chosen.usual_harvest(today)}
        required
      />
      <footer>
        <button type="button" on.click={on.close()}>"Cancel"</button>
        <button class="primary">"Add to freezer"</button>
      </footer>
    </form>
  </dialog.Dialog>
}

pub view UpdateFoodDialog(forecast: Forecast, outstanding: List<Outstanding>, on.close) {
  live food = forecast.food
  live decision = calls.deciding_on(forecast.entry)
  var draft = Draft.of(forecast.entry)

  action remove() {
    skip if running

    detail = "Neighbors will no longer see it as a spare or a shortage."
    if await dialog.confirm(
      "Stop listing {@food.noun()}?",
      detail: detail,
      accept: "Stop listing it",
      is_destructive: true,
    ) {
      await Server.stocks.remove(@food, @decision.seen)
      await on.close()
    }
  }

  <dialog.Dialog aria-label={@food.label} on.close={on.close()}>
    <form
      edits={edit @draft}
      key={@food}
      on.submit={
        await Server.stocks.update(@food, form)
        on.close()
      }
    >
      <hgroup>
        <h2>{@food.label}</h2>
        <p>
          "Last counted or traded on {locale.date(forecast.as_of)}. "
          if forecast.entry.per_week > 0 {
            "Each week's eating since then has been taken off."
          } else {
            "It's listed at 0 a week, so nothing has been taken off."
          }
        </p>
      </hgroup>
      <Field
        label="Packages you have"
        hint={package_hint(@food)}
        value={edit @draft.packages}
        inputmode="numeric"
        required
      />
      if outstanding.first_where(it => it.food == @food) is some(totals) {
        <HandoverCheck
          key={totals}
          totals={totals}
          is_required={@draft.packages.value() != forecast.entry.packages}
        />
      }
      <Field
        label="Packages you eat each week"
        hint={per_week_hint}
        value={edit @draft.per_week}
        inputmode="decimal"
        required
      />
      <Field
        label="When you expect more"
        hint={harvest_hint}
        type="date"
        value={edit @draft.harvest}
        required
      />
      if rests_on_estimate(@draft, forecast.entry) {
        <CountCheck key={forecast.entry.packages} shown={forecast.entry}/>
      }
      <footer>
        <button type="button" class="ghost danger apart" on.click={remove()}>"Remove"</button>
        <button type="button" on.click={on.close()}>"Cancel"</button>
        <button class="primary">"Save"</button>
      </footer>
    </form>
  </dialog.Dialog>
}

// Its key clears the box when a total changes. The server is sent the totals that were checked.
view HandoverCheck(totals: Outstanding, is_required: Bool) {
  var is_checked = false

  <div class="field">
    if totals.to_give > 0 {
      <p>"Leave out the {totals.to_give.with_commas()} that you still have to hand over."</p>
    }
    if totals.to_get > 0 {
      <p>"Include the {totals.to_get.with_commas()} that you still have to get."</p>
    }
    <label>
      <input type="checkbox" checked={edit @is_checked} required={is_required}/>
      "I've allowed for that"
    </label>
    if @is_checked {
      <input type="hidden" name="allowed_for.food" value={totals.food.name}/>
      <input type="hidden" name="allowed_for.to_give" value={totals.to_give}/>
      <input type="hidden" name="allowed_for.to_get" value={totals.to_get}/>
    }
  </div>
}

// The form begins with the app's estimate, which may still hold up to a week's eating, or all of it
// if the rate is 0. A new date or rate would take that for food that's there.
fn rests_on_estimate(draft: Draft<Entry>, shown: Entry) -> Bool {
  has_new_plan = draft.harvest.value() != shown.harvest or draft.per_week.value() != shown.per_week
  shown.packages > 0 and has_new_plan and draft.packages.value() == shown.packages
}

view CountCheck(shown: Entry) {
  <div class="field">
    <label>
      <input type="checkbox" required/>
      "I still have {shown.packages.with_noun("package", "packages")}"
    </label>
    <small class="muted">
      if shown.per_week > 0 { "This week's eating may not have come off yet. " }
      "If you have fewer, change the count above."
    </small>
  </div>
}

fn package_hint(food: Food) -> Text { "Count a {food.package} as one. Enter 0 if you've run out." }

const per_week_hint = "For one every other week, enter 0.5."
const harvest_hint = "If you aren't sure, a later date keeps more for you."
