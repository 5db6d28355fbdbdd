// A household's details, and its people.
import editing { Draft }
import widgets/toasts
import ../../share/profile { Profile }
import ../../src/households
import ../../src/housemates
import ./layout { Shell }
import ./profile_fields { ProfileFields }
import ./roster { RosterPanel }

view HouseholdScreen() at "/household" in Shell {
  live profile = await Server.households.mine()
  live people = await Server.housemates.roster()

  <title>"Your household"</title>
  <header><h1>"Your household"</h1></header>
  <div class="columns">
    <section><h2>"Details"</h2><ProfileEditor profile={@profile}/></section>
    <section><h2>"People"</h2><RosterPanel roster={@people}/></section>
  </div>
}

view ProfileEditor(profile: Profile) {
  var draft = Draft.of(profile)

  <form
    edits={edit @draft}
    key={1}
    on.submit={
      await Server.households.update(form)
      toasts.show("Your details have been saved.", kind: :success)
    }
  >
    <ProfileFields draft={edit @draft}/>
    <button class="primary">"Save"</button>
  </form>
}
