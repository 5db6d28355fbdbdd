// The staff's People screen.
import test_tabs { BrowserTab, css }
import server/scenarios { anonymous, checkpoint }
import ../helpers/accounts { joined, signed_in }
import ../helpers/mailboxes { mailed_code }
import ../main { play }
import ../people
import ../reset

with scenarios, test_tabs

test "an admin invites someone as staff, demotes them, and disables them" {
  play(() => {
    (office, since) = (signed_in("admin").open_tab("/account"), checkpoint())
    office.click("People")
    office.type("Their name", "ann")
    office.type("Their email", "ann@example.com")
    office.type("Their role", "staff")
    office.click("Invite")
    anonymous().send(Server.reset.set_password(mailed_code("ann", since), "a-password"))

    ann = signed_in("ann")
    expect ann.send(Server.people.list()).size == 2
    office.click("Make ann@example.com member")
    expect ann.send(Server.people.list()) fails e and e.kind is :forbidden
    office.click("Disable ann@example.com")
    expect ann.send(Server.people.list()) fails e and e.kind is :signed_out
  })
}

fn people_on(tab: BrowserTab) -> List<Text> { tab.texts(css("li > div")) }

test "deleting someone who is invited ends their link, and they can still join" {
  set_time_limit(2m)
  play(() => {
    (office, since) = (signed_in("admin").open_tab("/people"), checkpoint())
    office.type("Their name", "ed")
    office.type("Their email", "ed@example.com")
    office.click("Invite")
    code = mailed_code("ed", since)
    admin: List<Text> = ["Admin (admin@example.com) admin"]
    expect people_on(office) == admin + ["ed (ed@example.com) member, invited"]

    office.click("Delete ed@example.com")
    expect people_on(office) == admin
    expect anonymous().send(Server.reset.set_password(code, "a-password")) fails e
      and e.kind is :invalid

    _ = joined("ed")
    office.reload()
    expect people_on(office) == admin + ["ed (ed@example.com) member"]
    expect not office.is_visible("Delete ed@example.com")
  })
}
