import test_tabs { css, open_tab }
import server/scenarios { TestClient, anonymous, move_clock }
import ./account { join_by_form, joined }
import ./answers
import ./housemates { move_in, move_out }
import ./main { play }
import ./neighbors { ann_and_bo }
import ./offers { offer_to, salmon_for_berries }

// Has someone join and start a household, which is called "Ann's house" for Ann.
pub fn household(name: Str, community: Str = "Bethel") -> TestClient {
  client = joined(name)
  start_household(client, name, community)
  client
}

pub fn start_household(client: TestClient, name: Str, community: Str) {
  profile = Profile { name: "{name}'s house", community, contact: "Ask for {name} on channel 68" }
  client.send(Server.households.start(profile))
}

// Saves a household's details, with whichever of them are given changed.
pub fn change_details(
  client: TestClient,
  name: Str? = none,
  community: Str? = none,
  contact: Str? = none,
) {
  was = client.send(Server.households.mine())
  profile = Profile {
    name: name else was.name,
    community: community else was.community,
    contact: contact else was.contact,
  }

  _ = client.send(Server.households.update(Edit.of(was, profile)))
}

test "a newcomer joins and sets up a household" with scenarios, test_tabs {
  set_time_limit(120s)
  play(() => {
    tab = open_tab("/")
    join_by_form(tab, "ann")
    tab.type("Household name", "The Andrews")
    tab.type("Town or village", " ")
    tab.click("Start our household")
    expect tab.is_visible("Enter a town or village of up to 60 characters.")
    tab.type("Town or village", "beth")
    tab.click("Bethel")
    tab.click("Start our household")
    expect tab.has_text(css("main"), "The Andrews, Bethel")
  })
}

test "nobody starts a second household, or one without an account" with scenarios {
  play(() => {
    starting = Server.households.start(Profile { name: "Fish camp", community: "Bethel" })
    expect household("Ann").send(starting) fails e
      and e.message == "You already belong to a household."
    expect anonymous().send(starting) fails e and e.kind is :signed_out
  })
}

test "someone who has started three households in a day waits, or joins another" with scenarios {
  play(() => {
    ann = joined("Ann")
    for _ in 0..3 {
      start_household(ann, "Ann", "Bethel")
      move_out(ann, ann)
      move_clock(1h)
    }

    move_in(household("Bo"), ann, "Ann")
    move_out(ann, ann)
    move_clock(20h)
    expect start_household(ann, "Ann", "Bethel") fails e
      and e.message == "You've started 3 households in a day. Try again tomorrow."
    move_clock(1h)
    start_household(ann, "Ann", "Bethel")
  })
}

test "a household that moves away can't be traded with" with scenarios, test_tabs {
  set_time_limit(120s)
  play(() => {
    (ann, bo) = ann_and_bo()
    id = offer_to(ann, "Bo", salmon_for_berries(2, 2))
    tab = ann.open_tab("/household")
    tab.type("Town or village", "Kwethluk")
    tab.click("Save")
    expect tab.is_visible("Your details have been saved.")
    expect bo.send(Server.neighbors.list()).is_empty()
    expect bo.send(Server.answers.accept(id)) fails e
      and e.message.contains("no longer one of your neighbors")
  })
}

test "signing out clears the household from every tab" with scenarios, test_tabs {
  set_time_limit(120s)
  play(() => {
    ann = household("Ann")
    (first, second) = (ann.open_tab("/household"), ann.open_tab("/offers"))
    second.click("Account menu")
    second.click("Sign out")
    expect first.is_visible("Sign in") and not first.is_visible("Your household")
  })
}
