// How a food is drawn, wherever it appears.
import icons { Icon }
import ../../share/foods { Food }
import ../../share/terms { Lot, Terms }

pub view FoodIcon(food: Food) {
  <span class="food-icon kind-{food.kind.name}">
    match food.kind {
      :fish => <Icon name={icons.fish}/>
      :shellfish => <Icon name={icons.shell}/>
      :game => <Icon name={icons.beef}/>
      :birds => <Icon name={icons.bird}/>
      :berries => <Icon name={icons.grape}/>
      :plants => <Icon name={icons.leaf}/>
    }
  </span>
}

pub view LotBadges(lots: List<Lot>, tone: Literal) {
  <div class="badges">
    for lot in lots {
      <span class="badge {tone}">{lot.label()}</span>
    }
    if lots.is_empty() { <span class="muted">"Nothing"</span> }
  </div>
}

pub fn weeks_text(weeks: Int) -> Text { weeks.with_noun("week", "weeks") }

// A trade in one line. `to_get` is how to put a gift that would come to us.
pub fn terms_text(deal: Terms, to_get: Str) -> Text {
  match (deal.gives, deal.gets) {
    (some(given), some(gotten)) => "Give {given.label()}, get {gotten.label()}"
    (some(given), none) => "Give {given.label()}"
    (none, some(gotten)) => "{to_get} {gotten.label()}"
    (none, none) => panic("a trade has at least one food")
  }
}
