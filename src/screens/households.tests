// Setting up a household, and changing its details on the Household screen.
import test_tabs { css, open_tab }
import server/scenarios
import ../../share/profile { Profile }
import ../answers
import ../helpers/accounts { join_by_form, joined }
import ../helpers/fixtures { ann_and_bo }
import ../helpers/homes { household, name_is_taken, needs_a_letter, neighbor_names }
import ../helpers/trades { offer_to, salmon_for_berries }
import ../households
import ../main { play }
import ../neighbors

with scenarios, test_tabs

test "a newcomer joins and sets up a household" {
  set_time_limit(120s)
  play(() => {
    tab = open_tab("/")
    join_by_form(tab, "ann")
    tab.type("Household name", "The Andrews")
    tab.type("Town or village", " ")
    tab.click("Start our household")
    expect tab.is_visible("Enter a town or village of up to 60 characters.")
    tab.type("Town or village", "beth")
    tab.click("Bethel")
    tab.click("Start our household")
    expect tab.has_text(css("main"), "The Andrews, Bethel")
  })
}

test "a name and contact details that are too long are both refused, and the longest are saved" {
  set_time_limit(2m)
  play(() => {
    ann = household("Ann")
    (was, tab) = (ann.send(Server.households.mine()), ann.open_tab("/household"))
    tab.type("Household name", "a".repeat(61))
    tab.type("How to reach you", "b".repeat(201))
    tab.click("Save")
    expect tab.texts(css(".field-error"))
      == ["Enter a name of up to 60 characters.", "Keep this to 200 characters."]
    expect ann.send(Server.households.mine()) == was and was.name == "Ann's house"

    longest = Profile { name: "a".repeat(60), community: "Bethel", contact: "b".repeat(200) }
    tab.type("Household name", longest.name)
    tab.type("How to reach you", longest.contact)
    tab.click("Save")
    expect ann.send(Server.households.mine()) == longest and tab.count(css(".field-error")) == 0
  })
}

test "a household that moves away can't be traded with" {
  set_time_limit(120s)
  play(() => {
    (ann, bo) = ann_and_bo()
    id = offer_to(ann, "Bo", salmon_for_berries(2, 2))
    tab = ann.open_tab("/household")
    tab.type("Town or village", "Kwethluk")
    tab.click("Save")
    expect tab.is_visible("Your details have been saved.")
    expect bo.send(Server.neighbors.list()).is_empty()
    expect bo.send(Server.answers.accept(id)) fails e
      and e.message.contains("no longer one of your neighbors")
  })
}

test "both forms show the refusal beside the name, and keep what was typed" {
  set_time_limit(120s)
  is_new = each(true, false)
  play(() => {
    bo = household("Bo")
    tab = (if is_new { joined("Mal") } else { household("Mal", "Nome") }).open_tab("/household")
    button = if is_new { "Start our household" } else { "Save" }
    tab.type("Town or village", "Bethel")
    tab.type("Household name", "Bo's house")
    tab.click(button)
    expect tab.texts(css(".field:first-child .field-error")) == [name_is_taken]
    expect tab.is_focused("Household name") and tab.value("Household name") == "Bo's house"

    tab.type("Household name", "Bo's house 2")
    tab.click(button)
    expect not tab.is_visible(name_is_taken) and neighbor_names(bo) == ["Bo's house 2"]
  })
}

test "both forms say so beside each field that has no letter or digit" {
  set_time_limit(120s)
  is_new = each(true, false)
  play(() => {
    di = if is_new { joined("Di") } else { household("Di") }
    (tab, button) = (di.open_tab("/household"), if is_new { "Start our household" } else { "Save" })
    for (name, community, refused) in [
      ("🐟", "...", [1, 1]),
      ("🐟 Camp", "-", [0, 1]),
      ("🐟", "Mile 7", [1, 0]),
    ] {
      tab.type("Town or village", community)
      tab.type("Household name", name)
      tab.click(button)
      expect [1, 2].map(
        n => tab.count(css(".field:nth-child({n}) .field-error", text: needs_a_letter))
      ) == refused
    }

    tab.type("Household name", "🐟 Camp")
    tab.click(button)
    expect di.send(Server.households.mine()).name == "🐟 Camp"
  })
}
