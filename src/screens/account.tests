// Signing in and out, and changing a password.
import test_tabs { open_tab }
import server/scenarios
import ../helpers/accounts { joined, sign_in_by_form }
import ../helpers/homes { household }
import ../main { play }

with scenarios, test_tabs

test "signing in takes the right password, which its owner can change" {
  play(() => {
    (_, tab) = (joined("ann"), open_tab("/"))
    sign_in_by_form(tab, "ann", "a-wrong-one")
    expect tab.is_visible("Those details don't match an account.")
    sign_in_by_form(tab, "ann", "a-password")
    tab.visit("/account")
    tab.type("Current password", "a-password")
    tab.type("New password", "another-password")
    tab.click("Change password")
    expect tab.is_visible("Your password has been changed.")
  })
}

test "signing out clears the household from every tab" {
  set_time_limit(120s)
  play(() => {
    ann = household("Ann")
    (first, second) = (ann.open_tab("/household"), ann.open_tab("/offers"))
    second.click("Account menu")
    second.click("Sign out")
    expect first.is_visible("Sign in") and not first.is_visible("Your household")
  })
}
