// One offer, as this household sees it. The screen that draws it passes its buttons.
import avatar { Avatar }
import locale
import widgets/relative_time { RelativeTime }
import ../../share/forecasting { Forecast }
import ../../src/offers { OfferView, Stage }
import ./trade_sides { Progress, TradeSides }

pub view OfferCard(offer: OfferView, forecasts: List<Forecast>, children: view()) {
  progress = progress_at(offer.stage, offer.is_to_hand_over)

  <article class="card stack">
    <div class="with-icon">
      <Avatar name={offer.partner_name}/>
      <div class="two-lines apart">
        <h3>{headline(offer)}</h3>
        <small>
          "Sent " <RelativeTime at={offer.made_at} is_past={true}/>
          if progress == :planned {
            " · open until {locale.moment_date(offer.expires_at, :month_and_day)}"
          }
        </small>
      </div>
      <StageBadge stage={offer.stage}/>
    </div>
    <TradeSides deal={offer.terms} forecasts={forecasts} progress={progress}/>
    if not offer.note.is_blank() { <p class="note">"“{offer.note}”"</p> }
    if offer.obstacle is some(reason) {
      <p class="alert warning">"This can't go ahead right now. {reason}"</p>
    }
    if offer.stage == :accepted { <Handoff contact={offer.partner_contact}/> }
    children()
  </article>
}

view Handoff(contact: Text?) {
  match contact {
    some(details) => if not details.is_blank() {
      <p class="note"><b>"To arrange the handoff: "</b>{details}</p>
    }
    none => <p class="muted">
      "This offer can't show how to reach them. "
      "It does that only while you're neighbors, and until 30 days after it was sent."
    </p>
  }
}

fn headline(offer: OfferView) -> Text {
  name = offer.partner_name
  match (offer.is_ours, offer.terms.gives, offer.terms.gets) {
    (true, some(_), some(_)) => "You proposed a swap to {name}"
    (true, some(_), none) => "You offered {name} a gift"
    (true, none, _) => "You asked {name} for a gift"
    (false, some(_), some(_)) => "{name} proposed a swap"
    (false, some(_), none) => "{name} asked you for a gift"
    (false, none, _) => "{name} offered you a gift"
  }
}

table progress_at(stage: Stage, is_to_hand_over: Bool) -> Progress {
  :yours_to_answer or :theirs_to_answer | _     => :planned
  :accepted                             | true  => :agreed
  :accepted                             | false => :done
  :declined or :withdrawn or :expired   | _     => :off
}

view StageBadge(stage: Stage) {
  match stage {
    :yours_to_answer => <span class="badge primary">"Your turn"</span>
    :theirs_to_answer => <span class="badge">"Waiting"</span>
    :accepted => <span class="badge success">"Accepted"</span>
    :declined => <span class="badge">"Declined"</span>
    :withdrawn => <span class="badge">"Withdrawn"</span>
    :expired => <span class="badge">"Expired"</span>
  }
}
