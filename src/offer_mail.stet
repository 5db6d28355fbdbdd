// Emails a household when it's made an offer, and when one of its own is accepted. A mail has no
// counts in it, but only a link to the offer.
import json { Json }
import smtp
import server/backend { Tx }
import server/jobs
import server/mail
import ./mail_settings
import ./state { State, database }

pub table News | subject: Str                       | next_step: Str {
  proposed     | "A neighbor has made you an offer" | "See what it would do for your freezer, and answer it."
  accepted     | "Your offer was accepted"          | "See how long your food now lasts, and arrange the handoff."
}

data Letter { news: News, offer_id: Text, household_id: Text, user_id: Text }

Letter is Json { is_saved = true }

data Letters {}

Letters is jobs.Queue {
  name = "offer_mail"
  Value = Letter
}

// The letters are saved in the change that they tell of, so a crash can't lose them.
pub fn queue(db: State, edit tx: Tx, news: News, offer_id: Str, household_id: Str) {
  for user_id in db.resident_ids(household_id) {
    Letters {}.add(edit tx, household_id, Letter { news, offer_id, household_id, user_id })
  }
}

// Runs until the server stops.
pub fn send_queued() {
  Letters {}.run_calls(database, :one_peer, job => send(job.value, job.idempotency_key))
}

fn send(letter: Letter, key: Str) {
  address = current_address(letter) else return
  mailer = mail_settings.mailer()
  link: Href = "{mail_settings.site_url()}/offers/{letter.offer_id}"
  message = smtp.Mail {
    sender: smtp.Mailbox { name: "Enough Until Next Season", address: mailer.sender },
    to: [smtp.Mailbox { name: "", address }],
    subject: letter.news.subject,
    text: "{letter.news.subject}. {letter.news.next_step}\n\n{link}\n",
  }

  with mail.Transport = mailer.relay { jobs.require_sent(mail.try_send(key, message)) }
}

// It's none if they've left the household or been disabled since the letter was queued.
fn current_address(letter: Letter) -> smtp.Address? {
  member = try database.members().get(letter.user_id)
  if member.disabled or not database.state().lives_in(letter.user_id, letter.household_id) {
    return none
  }

  smtp.Address.parse_international(member.name)
}
