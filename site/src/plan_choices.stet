// What a household may choose about its plan, and the neighbors who are left out of it.
import text_search
import widgets/combobox
import ../../share/planning { Choices, Prospect, Reason }
import ./food_views { terms_text }

data Option { id: Text, name: Text }

// The choices aren't saved, even on this device.
pub view PlanChoices(neighbors: List<Prospect>, edit choices: Choices) {
  var typed = ""
  live options = neighbors
    .filter(
      it => @choices.reason_to_leave_out(it) is none and text_search.contains(it.name, @typed)
    )
    .map(it => Option { id: it.id, name: it.name })
    .sorted_by(it => text_search.fold(it.name))

  fn leave_out(id: Text) {
    @choices.is_in[id] = false
    @typed = ""
  }

  <div class="stack" data-never-store="">
    <label>
      <input type="checkbox" checked={edit @choices.gives_away}/>
      "Give away what's left"
    </label>
    if not neighbors.is_empty() {
      <label class="picker">
        "Leave a neighbor out"
        <combobox.Combobox
          text={@typed}
          options={@options}
          placeholder="Choose or type a name"
          no_options="There's nobody to leave out by that name."
          on.input={@typed = value}
          on.pick={leave_out(value.id)}
        >
          view row(option) { {option.name} }
        </combobox.Combobox>
      </label>
    }
  </div>
  if neighbors.any(it => @choices.reason_to_leave_out(it) is not none) {
    <div class="stack">
      <h3>"Left out"</h3>
      <ul class="list left-out">
        for neighbor in neighbors {
          reason = @choices.reason_to_leave_out(neighbor) else continue
          <LeftOut
            neighbor={neighbor}
            reason={reason}
            on.put_back={@choices.is_in[neighbor.id] = true}
          />
        }
      </ul>
    </div>
  }
}

view LeftOut(neighbor: Prospect, reason: Reason, on.put_back) {
  <li>
    <div class="two-lines apart">
      <b>{neighbor.name}</b>
      <small>{explanation(reason, neighbor.open_offers.size)}</small>
      for offer in neighbor.open_offers {
        <small>
          <a href="/offers/{offer.id}">{terms_text(offer.terms, to_get: "Get")}</a>
          if not offer.is_counted { " can't go ahead right now, so it isn't counted." }
        </small>
      }
    </div>
    if reason != :open_offer {
      <button class="small" aria-label="Put back {neighbor.name}" on.click={on.put_back()}>
        "Put back"
      </button>
    }
  </li>
}

table explanation(reason: Reason, open_offers: Int) -> Str {
  :open_offer | 1 => "You have an open offer with them:"
  :open_offer | _ => "You have open offers with them:"
  :declined   | _ => "They declined an offer that you sent in the last 14 days."
  :chosen     | _ => "You left them out. They aren't told."
}
