import test_tabs { css }
import server/scenarios { checkpoint }
import ./account
import ./clerks
import ./support/accounts { accept_invitation, sign_in_for, town_clerk }
import ./support/play { play }
import ./support/town { enroll }

with scenarios

test "a clerk invites a volunteer, and later removes their sign-in" with test_tabs {
  play(() => {
    (clerk, since) = (town_clerk(), checkpoint())
    tab = clerk.open_tab("/roster/{enroll(clerk, "Ann", "Green")}")
    tab.type("Their email", "ann@example.com")
    tab.click("Send an invitation")
    expect tab.is_visible("Invited at ann@example.com")

    ann = accept_invitation("ann", since)
    expect ann.send(Server.account.me()).name == "Ann"
    expect not ann.send(Server.account.me()).is_clerk

    tab.reload()
    expect tab.is_visible("Signs in as ann@example.com")
    tab.click("Remove sign-in")
    tab.click("Remove")
    expect ann.send(Server.account.me()) fails e and e.kind is :signed_out
    expect tab.is_visible("Send an invitation")
  })
}

test "an account is one person's, and a person has one account" {
  play(() => {
    clerk = town_clerk()
    (ann, bo) = (enroll(clerk, "Ann", "Green"), enroll(clerk, "Bo", "Green"))
    clerk.send(Server.sign_ins.invite(ann, "ann@example.com"))
    clerk.send(Server.sign_ins.invite(ann, "ann@example.com"))

    for taken in ["ANN@example.com", "clerk@example.com"] {
      expect clerk.send(Server.sign_ins.invite(bo, taken)) fails e
        and e.message == "Someone else already signs in with that address."
    }

    expect clerk.send(Server.sign_ins.invite(ann, "other@example.com")) fails e
      and e.message == "Ann already has a sign-in. Remove that one first."
    expect clerk.send(Server.clerks.invite("Ann", "ann@example.com")) fails e
      and e.message.starts_with("That address is a volunteer's.")
  })
}

test "a volunteer who opens the roster is told that it's for clerks" with test_tabs {
  play(() => {
    clerk = town_clerk()
    tab = sign_in_for(clerk, enroll(clerk, "Ann", "Green")).open_tab("/roster")
    expect tab.texts(css("h1")) == ["Only a clerk can see this page."]
  })
}
