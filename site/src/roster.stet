// The people in a household, and those it has invited.
import avatar { Avatar }
import calls { Seen }
import widgets/dialog
import ../../src/housemates { Housemate, Roster }
import ./layout { Field }

pub view RosterPanel(roster: Roster) {
  <ul class="list">
    for person in roster.people {
      <PersonRow person={person}/>
    }
    for address in roster.invited {
      <li>
        <div>{address}<small>"Invited"</small></div>
        <button
          class="ghost"
          aria-label="Cancel the invitation to {address}"
          on.click={await Server.housemates.cancel_invitation(address)}
        >
          "Cancel"
        </button>
      </li>
    }
  </ul>
  <form
    on.submit={
      await Server.housemates.invite(form)
      form.reset()
    }
  >
    <Field
      label="A housemate's email"
      hint="Ask them to sign in here with that address. They'll be able to do all that you can."
      name="address"
      type="email"
      required
    />
    <button>"Invite"</button>
  </form>
}

view PersonRow(person: Housemate) {
  live verb: Str = if person.is_you { "Leave" } else { "Remove" }
  live deed: Text = if person.is_you { "Leave this household" } else { "Remove {person.name}" }

  fn remove() {
    // allow(unchecked-edit): The warning is worded from this same value, before the wait.
    seen = Seen.of(person)
    detail = if person.is_last {
      "Nobody else is in it, so its freezer will be erased."
    } else {
      "It takes a new invitation to come back."
    }

    if await dialog.confirm(
      "{@deed}?",
      detail: detail,
      accept: "Yes, {@verb.lower_ascii()}",
      is_destructive: true,
    ) {
      await Server.housemates.remove(seen)
    }
  }

  <li>
    <Avatar name={person.name}/>
    <div class="housemate">
      {person.name} if person.is_you { " (you)" }
    </div>
    <button class="ghost" aria-label={@deed} on.click={await remove()}>{@verb}</button>
  </li>
}
