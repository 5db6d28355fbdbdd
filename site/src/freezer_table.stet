// A row for each food in the freezer.
import locale
import extra/data_table { column }
import ../../share/foods { Food }
import ../../share/forecasting { Forecast, Standing }
import ./food_views { FoodIcon, weeks_text }
import ./runway { Runway, RunwayKey, weeks_to_draw }

pub view FreezerTable(forecasts: List<Forecast>, on.update: Food) {
  live columns = [
    column("food", "Food", width: 200),
    column("standing", "Until the harvest", cell_class: "card-top", has_data: false),
    column("entry.packages", "Packages"),
    column("entry.per_week", "Each week"),
    column("runway", "Lasts", width: 240, has_data: false),
    column("entry.harvest", "Next harvest"),
    data_table.actions_column("Actions", width: 96),
  ]
  live table = data_table.table(forecasts, it => it.food.name, @columns, is_paged: false)

  <data_table.Table table={@table} label="Your food" class="in-pane">
    view cell(forecast, field) {
      (food, entry) = (forecast.food, forecast.entry)
      match field {
        "food" => <div class="with-icon">
          <FoodIcon food={food}/>
          <div class="two-lines"><b>{food.label}</b><small>{food.package}</small></div>
        </div>
        "standing" => <StandingBadge standing={forecast.standing}/>
        "entry.packages" => "{entry.packages.with_commas()}"
        "entry.per_week" => "{locale.number(F64(entry.per_week.units) / 100.0)}"
        "runway" => <Runway forecast={forecast} weeks_drawn={weeks_to_draw(forecasts)}/>
        "entry.harvest" => <div class="two-lines">
          {locale.date(entry.harvest)}<small>{wait_text(forecast.weeks_to_harvest)}</small>
        </div>
        else => <button class="small" aria-label="Update {food.noun()}" on.click={on.update(food)}>
          "Update"
        </button>
      }
    }
  </data_table.Table>
  <RunwayKey/>
}

view StandingBadge(standing: Standing) {
  match standing {
    :spare(packages) => <span class="badge success">"{packages.with_commas()} spare"</span>
    :short(packages) => <span class="badge danger">"{packages.with_commas()} short"</span>
    :enough => <span class="badge">"Just enough"</span>
    :needs_new_date => <span class="badge warning">"Needs an update"</span>
  }
}

fn wait_text(weeks: Int) -> Text {
  if weeks == 0 { "Set a new date" } else { "in {weeks_text(weeks)}" }
}
