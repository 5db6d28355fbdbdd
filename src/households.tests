import test_tabs { css, open_tab }
import server/scenarios { TestClient, anonymous }
import ./account { join_by_form, joined }
import ./main { play }

// Has someone join and start a household, which is called "Ann's house" for Ann.
pub fn household(name: Str, community: Str = "Bethel") -> TestClient {
  client = joined(name)
  profile = Profile { name: "{name}'s house", community, contact: "Ask for {name} on channel 68" }
  client.send(Server.households.start(profile))
  client
}

test "a newcomer joins and sets up a household" with scenarios, test_tabs {
  play(() => {
    tab = open_tab("/")
    join_by_form(tab, "ann")
    tab.type("Household name", "The Andrews")
    tab.type("Town or village", " ")
    tab.click("Start our household")
    expect tab.is_visible("Enter a town or village of up to 60 characters.")
    tab.type("Town or village", "beth")
    tab.click("Bethel")
    tab.click("Start our household")
    expect tab.has_text(css("main"), "The Andrews, Bethel")
  })
}

test "nobody starts a second household, or one without an account" with scenarios {
  play(() => {
    starting = Server.households.start(Profile { name: "Fish camp", community: "Bethel" })
    expect household("Ann").send(starting) fails e
      and e.message == "You already belong to a household."
    expect anonymous().send(starting) fails e and e.kind is :signed_out
  })
}
