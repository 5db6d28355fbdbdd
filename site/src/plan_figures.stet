// What a plan would do about each of our shortages, and to each of our spares.
import extra/data_table { column }
import ../../share/foods { Food }
import ../../share/planning { Need }
import ./food_views { FoodIcon, weeks_text }

pub view NeedsTable(needs: List<Need>) {
  live columns = [
    column("food", "Food", sortable: false, width: 190),
    column("from_offers", "Offers bring", sortable: false, numeric: true),
    column("from_plan", "Plan brings", sortable: false, numeric: true),
    column("missing", "Still missing", sortable: false, numeric: true),
    column("weeks_after", "Lasts", sortable: false, numeric: true),
  ]
  live table = data_table.table(needs, it => it.food.name, @columns, is_paged: false)

  if needs.is_empty() { return }

  <div class="stack">
    <h3>"Packages for what you're short of"</h3>
    <data_table.Table table={@table} label="What you're short of" class="in-pane">
      view cell(need, field) {
        match field {
          "food" => <div class="with-icon">
            <FoodIcon food={need.food}/><b>{need.food.label}</b>
          </div>
          "from_offers" => "{need.from_offers.with_commas()}"
          "from_plan" => "{need.from_plan.with_commas()}"
          "missing" => <span
            class="badge"
            class.danger={need.missing > 0}
            class.success={need.missing == 0}
          >
            if need.missing > 0 { "{need.missing.with_commas()}" } else { "None" }
          </span>
          else => <span>"{need.weeks_now} → " <b>{weeks_text(need.weeks_after)}</b></span>
        }
      }
    </data_table.Table>
  </div>
}

pub view SparesLeft(spares: List<(Food, Int)>) {
  if spares.is_empty() { return }

  <div class="stack">
    <h3>"Spares you'd have left"</h3>
    <div class="row spares-left">
      for (food, left) in spares key food {
        <span class="badge" class.success={left > 0}>
          if left > 0 { "{food.label} × {left.with_commas()}" } else { "No {food.noun()}" }
        </span>
      }
    </div>
  </div>
}
