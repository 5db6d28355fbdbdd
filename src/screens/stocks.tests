// The Freezer screen. What its forms ask before they save a count is in count_checks.tests.
import test_tabs { BrowserTab, css }
import server/scenarios { move_clock, wait }
import ../../share/helpers { lot }
import ../../share/terms { Terms }
import ../helpers/freezers { count_field, count_of, date_field, put_away, rate_field, update_form }
import ../helpers/homes { household }
import ../helpers/trades { hand_over, trade }
import ../main { play }

with scenarios, test_tabs

test "a household adds a food, corrects it and removes it" {
  play(() => {
    tab = household("Ann").open_tab("/")
    expect tab.is_visible("What have you put away?")
    tab.click("Add food")
    tab.type("Which food", "blueberries")
    expect tab.value(date_field) == "2027-08-01"
    tab.type(count_field, "12")
    tab.type(rate_field, "0.5")
    tab.type(date_field, "2027-02-01")
    tab.click("Add to freezer")
    expect tab.texts(css(".field-error")) == ["Choose a date after today."]
    tab.type(date_field, "2027-08-01")
    tab.click("Add to freezer")
    expect tab.is_visible("1 spare")

    tab.click("Update blueberries")
    tab.type(rate_field, "-1")
    tab.click("Save")
    expect tab.is_visible("Enter a number from 0 to 99.")
    tab.type(rate_field, "1")
    tab.click("I still have 12 packages")
    tab.click("Save")
    expect tab.is_visible("10 short")

    tab.click("Update blueberries")
    tab.click("Remove")
    tab.click("Stop listing it")
    expect tab.is_visible("What have you put away?")
  })
}

test "the freezer shows each food's figures and bar, and the totals" {
  play(() => {
    ann = household("Ann")
    put_away(ann, :salmon, 30, 2, harvest_day: 71)
    put_away(ann, :halibut, 9, 1.5, harvest_day: 56)
    put_away(ann, :moose, 5, 2, harvest_day: 28)
    put_away(ann, :blueberries, 8, 0.5, harvest_day: 112)
    put_away(ann, :rhubarb, 4, 0, harvest_day: 7)
    tab = ann.open_tab("/")
    expect tab.texts(css(".stats dd")) == ["12 packages", "6 packages", "Moose"]
    expect tab.texts(css("td .badge"))
      == ["8 spare", "3 short", "3 short", "Just enough", "4 spare"]
    expect tab.texts(css("td:nth-child(3)")) == ["30", "9", "5", "8", "4"]
    expect tab.texts(css("td:nth-child(4)")) == ["2", "1.5", "2", "0.5", "0"]
    expect tab.texts(css(".runway"))
      == ["15 weeks", "6 weeks", "2 weeks", "16 weeks", "Not being eaten"]
    expect tab.texts(css("td:nth-child(6) small"))
      == ["in 11 weeks", "in 8 weeks", "in 4 weeks", "in 16 weeks", "in 1 week"]

    expect tab.texts(css("td:nth-child(6)"))[0].starts_with("May 11, 2027")

    // The bars are 21 weeks long.
    expect bar(tab, "Salmon") == ["52%", "0%", "19%"]
    expect bar(tab, "Halibut") == ["28%", "10%", "0%"]
  })
}

fn bar(tab: BrowserTab, food: Str) -> List<Text> {
  ["fed", "gap", "beyond"].map(part => {
    style = tab.attribute(css("[data-food={food.lower_ascii()}] .{part}"), "style") else ""
    Text(style.replace("width:", "").replace(";", "").trim())
  })
}

test "a household is asked for a new date once the harvest has come" {
  play(() => {
    ann = household("Ann")
    put_away(ann, :salmon, 30, 2, harvest_day: 1)
    wait(24h)
    tab = ann.open_tab("/")
    expect tab.is_visible("Needs an update") and tab.has_text(css(".alert"), "Update your salmon.")
    expect tab.texts(css(".stats dd")) == ["0 packages", "0 packages", "Nothing"]
  })
}

test "the freezer words a food that's gone or nearly gone, and moves on with the week" {
  set_time_limit(2m)
  play(() => {
    cy = household("Cy", foods: [(:salmon, 0)])
    put_away(cy, :cod, 5, 1, harvest_day: 7)
    put_away(cy, :moose, 1, 2, harvest_day: 140)
    tab = cy.open_tab("/")
    expect tab.texts(css(".runway")) == ["None left", "5 weeks", "Under a week"]
    expect tab.texts(css("td .badge")) == ["20 short", "4 spare", "39 short"]
    expect tab.texts(css(".stats dd")) == ["4 packages", "59 packages", "Salmon"]

    move_clock(24h * 7)
    tab.reload()
    expect tab.texts(css(".runway")) == ["None left", "4 weeks", "None left"]
    expect tab.texts(css("td .badge")) == ["19 short", "Needs an update", "38 short"]
    expect tab.texts(css("td:nth-child(6) small"))
      == ["in 19 weeks", "Set a new date", "in 19 weeks"]
    expect tab.texts(css(".stats dd")) == ["0 packages", "57 packages", "Salmon"]
  })
}

test "a food that a gift has taken past 9,999 can still be updated, but not raised" {
  set_time_limit(2m)
  play(() => {
    (ann, bo) = (household("Ann", foods: [(:cod, 40)]), household("Bo", foods: [(:cod, 9_990)]))
    gift = trade(ann, bo, Terms { gives: lot(20, :cod) })
    hand_over(bo, gift)

    tab = update_form(bo, :cod)
    tab.type(rate_field, "2")
    tab.click("I still have 10,010 packages")
    tab.click("Save")
    expect count_of(bo, :cod) == 10_010 and tab.is_visible("9,970 spare")

    too_many = "Enter up to 9,999 packages."
    for (entered, saved) in [(10_011, 10_010), (10_005, 10_005), (10_010, 10_005)] {
      form = update_form(bo, :cod)
      form.type(count_field, "{entered}")
      form.click("Save")
      expect count_of(bo, :cod) == saved and form.is_visible(too_many) == (entered != saved)
    }

    expect put_away(bo, :crab, 10_000, 1) fails e and e.message == too_many
  })
}
