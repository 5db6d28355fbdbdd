// What someone sees until they belong to a household.
import editing { Draft }
import ../../share/profile { Profile }
import ../../src/households
import ../../src/housemates { ReceivedInvitation }
import ./layout { Brand }
import ./profile_fields { ProfileFields }

pub view SetUp() {
  var draft = Draft<Profile>.blank()
  live invitations = Server.housemates.my_invitations()

  task live { await Server.follow_changes() }

  <main class="flow narrow">
    <div class="row">
      <Brand/>
      <a class="end" href="/account">"Your account"</a>
      <button class="ghost" on.click={Server.sign_out("/")}>"Sign out"</button>
    </div>
    <h1>"Set up your household"</h1>
    if @invitations is some(waiting) {
      for invitation in waiting { <InvitationCard invitation={invitation}/> }
      if waiting.is_empty() {
        <p class="muted">
          "If someone at home has already done this, ask them to invite you instead."
        </p>
      }
    }
    <form class="card" edits={edit @draft} key={1} on.submit={await Server.households.start(form)}>
      <ProfileFields draft={edit @draft}/>
      <button class="primary">"Start our household"</button>
    </form>
  </main>
}

view InvitationCard(invitation: ReceivedInvitation) {
  <div class="card stack">
    <p class="note">
      "{invitation.inviter_email} has invited you to share a freezer with "
      <b>{invitation.household_name}</b> "."
    </p>
    <button
      class="primary"
      aria-label="Join {invitation.household_name}"
      on.click={await Server.housemates.join(invitation.household_id)}
    >
      "Join them"
    </button>
  </div>
}
