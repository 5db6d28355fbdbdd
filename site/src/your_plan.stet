// A few trades that fit together, at the top of Matches.
import calls
import widgets/toasts
import ../../share/planning { Basis, Choices, Plan, Trade }
import ../../share/terms { max_offers_a_day }
import ../../src/offers { Note }
import ../../src/plans
import ./food_views { terms_text }
import ./plan_choices { PlanChoices }
import ./plan_figures { NeedsTable, SparesLeft }
import ./trade_sides { BarterReminder }

pub view YourPlan(basis: Basis) {
  var choices = Choices {}
  live plan = planning.plan(basis, @choices)

  <section class="group plan">
    <hgroup>
      <h2>"Your plan"</h2>
      <p>"A few trades that fit together, and with your open offers."</p>
    </hgroup>
    <div class="card stack parts">
      <Trades basis={basis} plan={@plan}/>
      <PlanChoices neighbors={basis.neighbors} choices={edit @choices}/>
      <SendForm trades={@plan.trades} choices={@choices}/>
      <NeedsTable needs={basis.needs(@plan.trades)}/>
      <SparesLeft spares={basis.spares_left(@plan.trades)}/>
    </div>
  </section>
}

view Trades(basis: Basis, plan: Plan) {
  if plan.trades.is_empty() {
    <p>"There are no trades in your plan right now."</p>
  } else {
    <ol class="list trades">
      for i, trade in plan.trades key i {
        neighbor = basis.neighbors.first_where(it => it.id == trade.neighbor_id) else continue
        <li><b>{neighbor.name}</b><span>{terms_text(trade.terms, to_get: "Ask for")}</span></li>
      }
    </ol>
  }
  if plan.is_cut_short {
    <p class="alert warning">
      "This plan was cut short by the limit of {max_offers_a_day} offers in 24 hours."
    </p>
  }
}

// It stays when there are no trades, so that a note outlasts any change to the plan.
view SendForm(trades: List<Trade>, choices: Choices) {
  live decision = calls.deciding_on(trades)

  fn send(note: Note) {
    ids = await Server.plans.send(choices, @decision.seen, note) catch e {
      if e.code != "changed_elsewhere" { fail e }
      fail calls.invalid("Your plan has changed, so nothing was sent. The new one is above.")
    }

    toasts.show("Sent {ids.size.with_noun("offer", "offers")}.", kind: :success)
  }

  <form
    key={1}
    on.submit={
      await send(form)
      form.reset()
    }
  >
    <label>
      "A note for every offer, if you like"
      <textarea name="note" placeholder="When you could meet"></textarea>
    </label>
    if trades.any(it => it.terms.is_swap()) { <BarterReminder/> }
    <div class="row">
      <button class="primary" disabled={trades.is_empty()}>"Send the plan"</button>
    </div>
  </form>
}
