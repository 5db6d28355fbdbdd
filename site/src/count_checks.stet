// What a form has a household confirm before it saves a count.
import editing { Draft }
import ../../share/foods { Food }
import ../../share/forecasting { Entry }
import ../../src/handovers { Outstanding }

pub type Confirmation =
  // A food that's added, or a count that's changed, has to allow for the trades to hand over.
  | handovers
  // A count that's left alone is the app's estimate, which may still hold up to a week's eating, or
  // all of it if the rate is 0. A new date or rate would take that for food that's there.
  | estimate

// `shown` is the food as it stands today.
pub fn confirmation_for(draft: Draft<Entry>, shown: Entry) -> Confirmation? {
  if draft.packages.value() != shown.packages { return :handovers }
  has_new_date_or_rate =
    draft.harvest.value() != shown.harvest or draft.per_week.value() != shown.per_week
  if has_new_date_or_rate and shown.packages > 0 { :estimate } else { none }
}

// This shows whenever the food is in a trade to hand over, so that it's read before counting.
pub view HandoverCheck(food: Food, outstanding: List<Outstanding>, needed: Confirmation?) {
  if outstanding.first_where(it => it.food == food) is some(totals) {
    // The key clears the box when a total changes.
    <HandoverBox key={totals} totals={totals} is_required={needed == :handovers}/>
  }
}

// The server is sent the totals that were checked, and compares them with its own.
view HandoverBox(totals: Outstanding, is_required: Bool) {
  var is_checked = false

  <div class="field">
    if totals.to_give > 0 {
      <p>"Leave out the {totals.to_give.with_commas()} that you still have to hand over."</p>
    }
    if totals.to_get > 0 {
      <p>"Include the {totals.to_get.with_commas()} that you still have to get."</p>
    }
    <label>
      <input type="checkbox" checked={edit @is_checked} required={is_required}/>
      "I've allowed for that"
    </label>
    if @is_checked {
      <input type="hidden" name="allowed_for.food" value={totals.food.name}/>
      <input type="hidden" name="allowed_for.to_give" value={totals.to_give}/>
      <input type="hidden" name="allowed_for.to_get" value={totals.to_get}/>
    }
  </div>
}

// This shows only while it's needed. The server isn't told of it.
pub view EstimateCheck(shown: Entry, needed: Confirmation?) {
  if needed == :estimate {
    // The key clears the box if the count changes behind the form, as by a trade or a housemate.
    <EstimateBox key={shown.packages} shown={shown}/>
  }
}

view EstimateBox(shown: Entry) {
  <div class="field">
    <label>
      <input type="checkbox" required/>
      "I still have {shown.packages.with_noun("package", "packages")}"
    </label>
    <small class="muted">
      if shown.per_week > 0 { "This week's eating may not have come off yet. " }
      "If you have fewer, change the count above."
    </small>
  </div>
}
