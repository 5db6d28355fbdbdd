// Follows "Try a swap" in README.md, so change the two together.
import test_tabs { BrowserTab, css, open_tab }
import server/scenarios { becomes_true }
import ../../share/foods { Food }
import ../../share/helpers { day }
import ../helpers/accounts { join_by_form }
import ../helpers/freezers { count_field, date_field, rate_field }
import ../main { play }

with scenarios, test_tabs

// Each food has its count, and what the freezer then shows.
fn set_up(name: Str, foods: List<(Food, Int, Text)>) -> BrowserTab {
  tab = open_tab("/", browser: name)
  join_by_form(tab, name)
  tab.type("Household name", "{name}'s house")
  tab.type("Town or village", "Beth")
  tab.click("Bethel")
  tab.click("Start our household")
  for (food, packages, standing) in foods {
    tab.click("Add food")
    tab.type("Which food", food.name)
    tab.type(count_field, "{packages}")
    tab.type(rate_field, "1")
    tab.type(date_field, "{day(137)}")
    tab.click("Add to freezer")
    expect tab.is_visible(standing)
  }

  tab
}

test "two newcomers make the swap in README.md, and see the weeks that it gives" {
  set_time_limit(2m)
  play(() => {
    hers = set_up("Ann", [(:salmon, 50, "30 spare"), (:moose, 3, "17 short")])
    his = set_up("Bo", [(:salmon, 0, "20 short"), (:moose, 32, "12 spare")])
    hers.click("Matches")
    expect hers.texts(css(".lot")) == ["Salmon × 12", "Moose × 12"]
    hers.click("Propose this swap")
    hers.click("Send the offer")

    his.click(css("nav a[href='/offers']"))
    his.click("Accept")
    expect his.texts(css(".lasts")) == ["Now lasts 20 weeks", "Now lasts 12 weeks"]
    expect becomes_true(5s, () => hers.is_visible("Accepted"))
    expect hers.texts(css(".lasts")) == ["Now lasts 38 weeks", "Now lasts 15 weeks"]
    for tab in [hers, his] {
      expect tab.texts(css(".status"))[0] == "Enough until the harvest"
    }
  })
}
