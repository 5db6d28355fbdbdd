// What the forms that add and update a food ask before they save a count.
import test_tabs { BrowserTab }
import server/scenarios { TestClient }
import ../share/foods { Food }
import ./handovers { accepted_swap }
import ./main { play }
import ./stocks { count_of }

with scenarios, test_tabs

const count_field = "Packages you have"

fn update_form(client: TestClient, food: Food) -> BrowserTab {
  tab = client.open_tab("/")
  tab.click("Update {food.noun()}")
  tab
}

// ## Food that's still to hand over

test "a recount before the handover isn't saved unchecked, by the giver or the receiver" {
  set_time_limit(2m)
  play(() => {
    (ann, bo, _) = accepted_swap()
    for (client, in_the_freezer, agreed) in [(ann, 50, 38), (bo, 0, 12)] {
      tab = update_form(client, :salmon)
      tab.type(count_field, "{in_the_freezer}")
      tab.click("Save")
      expect count_of(client, :salmon) == agreed
    }
  })
}
