// What someone sees until they belong to a household.
import ../../src/households
import ./layout { Brand, Field }

pub view SetUp() {
  <main class="flow narrow">
    <div class="row">
      <Brand/>
      <a class="end" href="/account">"Your account"</a>
      <button class="ghost" on.click={Server.sign_out("/")}>"Sign out"</button>
    </div>
    <h1>"Set up your household"</h1>
    <form class="card" on.submit={await Server.households.start(form)}>
      <Field label="Household name" name="name" required/>
      <Field label="Town or village" name="community" required/>
      <Field label="How to reach you" name="contact"/>
      <button class="primary">"Start our household"</button>
    </form>
  </main>
}
