// What someone sees until they belong to a household.
import editing { Draft }
import ../../share/profile { Profile }
import ../../src/households
import ./layout { Brand }
import ./profile_fields { ProfileFields }

pub view SetUp() {
  var draft = Draft<Profile>.blank()

  <main class="flow narrow">
    <div class="row">
      <Brand/>
      <a class="end" href="/account">"Your account"</a>
      <button class="ghost" on.click={Server.sign_out("/")}>"Sign out"</button>
    </div>
    <h1>"Set up your household"</h1>
    <form class="card" edits={edit @draft} key={1} on.submit={await Server.households.start(form)}>
      <ProfileFields draft={edit @draft}/>
      <button class="primary">"Start our household"</button>
    </form>
  </main>
}
