import tasks
import test_tabs { css }
import server/saved_state
import server/scenarios { anonymous, checkpoint, wait }
import ./account
import ./reset
import ./sign_ins
import ./support/accounts {
  accept_invitation, choose_password, deputy, id_of, invited_account, send_invitation, signed_in,
  town_clerk,
}
import ./support/mail { all_mail_to }
import ./support/play { play }
import ./support/town { enroll }

test "a clerk invites a deputy, and later disables them" with scenarios, test_tabs {
  play(() => {
    (office, since) = (town_clerk().open_tab("/clerks"), checkpoint())
    office.type("Their name", "Dee")
    office.type("Their email", "dee@example.com")
    office.click("Invite")
    dee = accept_invitation("dee", since)
    expect dee.send(Server.clerks.list()).map(clerk => clerk.name) == ["Town Clerk", "Dee"]

    office.click("Disable Dee")
    expect dee.send(Server.clerks.list()) fails e and e.kind is :signed_out
  })
}

test "an invitation can be withdrawn until it's accepted" with scenarios, test_tabs {
  play(() => {
    clerk = town_clerk()
    (_, dee_id) = deputy("dee")
    expect clerk.send(Server.clerks.withdraw(dee_id)) fails _

    clerk.send(Server.clerks.invite("Typo", "typo@example.com"))
    office = clerk.open_tab("/clerks")
    office.click("Withdraw Typo's invitation")
    expect office.texts(css(".list strong")) == ["Town Clerk", "dee"]
  })
}

test "a clerk can disable another, even the first, but not themselves" with scenarios {
  play(() => {
    ((dee, dee_id), first) = (deputy("dee"), town_clerk())
    dee.send(Server.clerks.set_disabled(id_of(dee, "clerk"), true))
    expect first.send(Server.clerks.list()) fails e and e.kind is :signed_out
    expect dee.send(Server.clerks.set_disabled(dee_id, true)) fails e and e.kind is :forbidden
  })
}

test "a clerk changes their own name" with scenarios, test_tabs {
  play(() => {
    tab = town_clerk().open_tab("/account")
    tab.type("Your name", "Ruth Amsel")
    tab.click("Save name")
    expect tab.texts(css(".account-name")) == ["Ruth Amsel"]
  })
}

// ## A disabled clerk's invitations

test "disabling a clerk withdraws the unused invitations to be a clerk that they sent last"
    with scenarios, test_tabs {
  play(() => {
    (first, (gil, _)) = (town_clerk(), deputy("gil"))
    [for_ann, _, for_cy] = ["ann", "bea", "cy"].map(name => send_invitation(gil, name)) else never
    since_dot = checkpoint()
    gil.send(Server.sign_ins.invite(enroll(first, "Dot", "Green"), "dot@example.com"))
    choose_password(for_cy)
    for_bea = send_invitation(first, "bea")

    office = first.open_tab("/clerks")
    for button in ["Disable gil", "Enable gil"] {
      office.click(button)
      expect office.texts(css(".list strong")) == ["Town Clerk", "gil", "bea", "cy"]
      expect choose_password(for_ann) fails e and e.code == "bad-link"
      wait(11m)  // Nobody is sent a second link sooner.
      since = checkpoint()
      anonymous().send(Server.reset.send_link("ann@example.com"))
      expect all_mail_to("ann", since).is_empty()
    }

    expect accept_invitation("dot", since_dot).send(Server.account.me()).name == "Dot"
    choose_password(for_bea)
    choose_password(send_invitation(first, "ann"))
    for name in ["ann", "bea", "cy"] { expect signed_in(name).send(Server.account.me()).is_clerk }
  })
}

test "an unused invitation whose sender isn't known counts as every clerk's" {
  var db = State {}, tx = saved_state.fake_tx("first", Moment.epoch(), Role.clerk.rank())
  [unknown, gils, _] =
    ["ann", "bea", "volunteer"].map(it => invited_account(edit tx, it)) else never
  for id in [unknown, gils] { db.clerks.put(id, "Someone") }
  db.invited_by.put(gils, "gil")
  expect unused_invitations(db, tx.members, "first") == [unknown]
  expect unused_invitations(db, tx.members, "gil").sorted() == [unknown, gils].sorted()
}

test "a clerk sends an invitation just as they're disabled, and none is left" with scenarios {
  play(() => {
    (gil, gil_id) = deputy("gil")
    callers = [gil, town_clerk()]
    requests = [
      Server.clerks.invite("ann", "ann@example.com"),
      Server.clerks.set_disabled(gil_id, true),
    ]
    replies = simulate(only: [], () => tasks.map_index(2, i => callers[i].post_call(requests[i])))
    expect replies[0].status() is 200 | 401 and replies[1].status() == 200
    expect callers[1].send(Server.clerks.list()).map(it => it.name) == ["Town Clerk", "gil"]
  })
}
