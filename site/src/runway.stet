// A bar that runs from today into the future, and shows whether a food reaches its next harvest.
import ../../share/forecasting { Forecast }
import ./food_views { weeks_text }

// All of a freezer's bars share a scale, which leaves room for spares after the latest harvest.
pub fn weeks_to_draw(forecasts: [Forecast]) -> Int {
  (forecasts.map(it => it.weeks_to_harvest).max() else 0) * 5 / 4 + 1
}

pub view Runway(forecast: Forecast, weeks_drawn: Int) {
  live harvest = forecast.weeks_to_harvest * 100 / weeks_drawn
  live reach = min(forecast.weeks_lasting else weeks_drawn, weeks_drawn) * 100 / weeks_drawn

  <div class="runway" data-food={forecast.food.name}>
    <span>{lasting_text(forecast)}</span>
    if forecast.standing is not :needs_new_date {
      <div class="track" aria-hidden="true">
        <div class="fed" style.width="{min(@reach, @harvest)}%"></div>
        <div class="gap" style.width="{max(0, @harvest - @reach)}%"></div>
        <div class="harvest"></div>
        <div class="beyond" style.width="{max(0, @reach - @harvest)}%"></div>
      </div>
    }
  </div>
}

fn lasting_text(forecast: Forecast) -> Text {
  if forecast.entry.packages == 0 { return "None left" }
  match forecast.weeks_lasting {
    none => "Not being eaten"
    some(0) => "Under a week"
    some(weeks) => weeks_text(weeks)
  }
}

pub view RunwayKey() {
  <ul class="row key" aria-hidden="true">
    <li><i class="fed"></i>"Covered"</li>
    <li><i class="gap"></i>"Going without"</li>
    <li><i class="harvest"></i>"Next harvest"</li>
    <li><i class="beyond"></i>"Spare"</li>
  </ul>
}
