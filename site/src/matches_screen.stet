// The trades that the app suggests.
import avatar { Avatar }
import icons { Icon }
import ../../share/forecasting { Forecast }
import ../../src/neighbors { Match }
import ../../src/plans
import ../../src/stocks
import ./layout { Shell }
import ./trade_sides { TradeSides }
import ./your_plan { YourPlan }

table Group | title: Str                     | button: Str {
  swaps     | "Swaps that help you both"     | "Propose this swap"
  to_ask    | "Neighbors who could help you" | "Ask for this"
  to_give   | "Neighbors you could help"     | "Offer this gift"
}

fn group_of(found: Match) -> Group {
  if found.terms.is_swap() {
    :swaps
  } else if found.terms.gives is none {
    :to_ask
  } else {
    :to_give
  }
}

view MatchesScreen() at "/matches" in Shell {
  live matches = await Server.neighbors.matches()
  live outlook = await Server.stocks.outlook()
  live basis = await Server.plans.basis()

  <title>"Matches"</title>
  <header>
    <hgroup>
      <h1>"Matches"</h1>
      <p>
        "Where one household's spares meet another's shortage. Several may draw on the same spares."
      </p>
    </hgroup>
  </header>
  <YourPlan basis={@basis}/>
  if @matches.is_empty() {
    <div class="empty">
      <Icon name={icons.arrow_left_right}/>
      <h2>"No matches right now"</h2>
      <p>"List the foods that you've run out of too, so that neighbors can find you."</p>
      <a class="button" href="/neighbors">"See what neighbors can spare"</a>
    </div>
  }
  for group in Group.all {
    <MatchGroup
      group={group}
      matches={@matches.filter(it => group_of(it) == group)}
      forecasts={@outlook.forecasts}
    />
  }
}

const cards_at_a_time = 6

view MatchGroup(group: Group, matches: List<Match>, forecasts: List<Forecast>) {
  var limit = cards_at_a_time

  if matches.is_empty() { return }

  <section class="group">
    <h2>{group.title}</h2>
    <div class="cards">
      for i, found in matches[..min(@limit, matches.size)] key i {
        <article class="card stack">
          <div class="with-icon">
            <Avatar name={found.neighbor_name}/><h3>{found.neighbor_name}</h3>
          </div>
          <TradeSides deal={found.terms} forecasts={forecasts}/>
          <div class="row">
            <a class="button" class.primary={group == :swaps} href={proposal_link(found)}>
              {group.button}
            </a>
          </div>
        </article>
      }
    </div>
    if matches.size > @limit {
      <div class="row">
        <button class="ghost" on.click={@limit += cards_at_a_time}>"Show more"</button>
      </div>
    }
  </section>
}

// A suggested swap is even, so one amount does for both sides.
fn proposal_link(found: Match) -> Href {
  id = found.neighbor_id
  match (found.terms.gives, found.terms.gets) {
    (some(given), some(gotten)) =>
      "/neighbors/{id}?give={given.food.name}&get={gotten.food.name}&packages={given.packages}"
    (some(given), none) => "/neighbors/{id}?give={given.food.name}&packages={given.packages}"
    (none, some(gotten)) => "/neighbors/{id}?get={gotten.food.name}&packages={gotten.packages}"
    (none, none) => "/neighbors/{id}"
  }
}
