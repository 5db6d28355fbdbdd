// A household's details.
import editing { Draft }
import widgets/toasts
import ../../share/profile { Profile }
import ../../src/households
import ./layout { Shell }
import ./profile_fields { ProfileFields }

view HouseholdScreen() at "/household" in Shell {
  live profile = await Server.households.mine()

  <title>"Your household"</title>
  <header><h1>"Your household"</h1></header>
  <div class="columns">
    <section><h2>"Details"</h2><ProfileEditor profile={@profile}/></section>
  </div>
}

view ProfileEditor(profile: Profile) {
  var draft = Draft.of(profile)

  <form
    edits={edit @draft}
    key={1}
    on.submit={
      await Server.households.update(form)
      toasts.show("Your details have been saved.", kind: :success)
    }
  >
    <ProfileFields draft={edit @draft}/>
    <button class="primary">"Save"</button>
  </form>
}
