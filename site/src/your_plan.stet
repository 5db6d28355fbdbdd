// A few trades that fit together, at the top of Matches.
import ../../share/planning { Basis, Choices, Plan }
import ../../share/terms { max_offers_a_day }
import ./food_views { terms_text }
import ./plan_choices { PlanChoices }
import ./plan_figures { NeedsTable, SparesLeft }

pub view YourPlan(basis: Basis) {
  var choices = Choices {}
  live plan = planning.plan(basis, @choices)

  <section class="group plan">
    <hgroup>
      <h2>"Your plan"</h2>
      <p>"A few trades that fit together, and with your open offers."</p>
    </hgroup>
    <div class="card stack parts">
      <Trades basis={basis} plan={@plan}/>
      <PlanChoices neighbors={basis.neighbors} choices={edit @choices}/>
      <NeedsTable needs={basis.needs(@plan.trades)}/>
      <SparesLeft spares={basis.spares_left(@plan.trades)}/>
    </div>
  </section>
}

view Trades(basis: Basis, plan: Plan) {
  if plan.trades.is_empty() {
    <p>"There are no trades in your plan right now."</p>
  } else {
    <ol class="list trades">
      for i, trade in plan.trades key i {
        neighbor = basis.neighbors.first_where(it => it.id == trade.neighbor_id) else continue
        <li><b>{neighbor.name}</b><span>{terms_text(trade.terms, to_get: "Ask for")}</span></li>
      }
    </ol>
  }
  if plan.is_cut_short {
    <p class="alert warning">
      "This plan was cut short by the limit of {max_offers_a_day} offers in 24 hours."
    </p>
  }
}
