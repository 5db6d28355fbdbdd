// How a food is drawn, wherever it appears.
import icons { Icon }
import ../../share/foods { Food }

pub view FoodIcon(food: Food) {
  <span class="food-icon kind-{food.kind.name}">
    match food.kind {
      :fish => <Icon name={icons.fish}/>
      :shellfish => <Icon name={icons.shell}/>
      :game => <Icon name={icons.beef}/>
      :birds => <Icon name={icons.bird}/>
      :berries => <Icon name={icons.grape}/>
      :plants => <Icon name={icons.leaf}/>
    }
  </span>
}

pub fn weeks_text(weeks: Int) -> Text { weeks.with_noun("week", "weeks") }
