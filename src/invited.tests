// Someone who has been invited, and hasn't chosen a password. Their address may be a stranger's.
import test_tabs { css }
import server/scenarios { anonymous, becomes_true, checkpoint, wait }
import ./clerks
import ./count { Details }
import ./reset
import ./roster
import ./support/accounts { accept_invitation, choose_password }
import ./support/mail { all_mail_to, mail_to, mailed_code }
import ./support/openings { morning }
import ./support/planning { march, reschedule }
import ./support/play { play }
import ./support/town { Town }

with scenarios

test "until they choose a password, a volunteer is Invited, and is phoned and not mailed"
    with test_tabs {
  set_time_limit(2m)
  play(() => {
    (since, scene) = (checkpoint(), morning(invited: ["Ray", "Rex"]))
    for name in ["Ray", "Rex"] {
      expect all_mail_to(name, since).map(it => it.contains("To choose a password")) == [true]
    }

    clerk = scene.town.clerk
    (listing, desk) = (clerk.open_tab("/roster"), clerk.open_tab("/counts/{scene.id}"))
    standings = css("tbody td:last-child")
    expect listing.texts(standings) == ["Online", "Online", "Online", "Invited", "Invited"]
    expect desk.texts(css(".untold strong, .untold .badge")) == ["Ray", "Phone only", "Dan"]
    desk.click("Reserves to phone (1)")
    expect desk.texts(css(".phone-list strong")) == ["Rex"]

    (later, ray) = (checkpoint(), accept_invitation("ray", since))
    expect becomes_true(5s, () => listing.texts(standings)[3..] == ["Online", "Invited"])
    expect becomes_true(
      5s,
      () => desk.texts(css(".untold strong, .untold .badge")) == ["Dan", "Ray"],
    )
    expect ray.open_tab("/").is_visible("You're seated at Table 1.")
    wait(20m)
    expect scene.mailed(later) == ""

    reschedule(clerk, scene.id, Details { ..march(4, "08:00", "11:00"), venue: "Gym" })
    expect scene.mailed(later) == "Dan Ray" and mail_to("Ray", later).contains("Gym")
  })
}

test "the roster can be filtered to those who are invited" with test_tabs {
  play(() => {
    listing = morning(invited: ["Ray", "Rex"]).town.clerk.open_tab("/roster")
    listing.click(css("button:not(th *)", text: "Standing"))
    listing.click(css("label", text: "Invited 2"))
    expect listing.texts(css(".row-link")) == ["Ray", "Rex"]
  })
}

test "someone who has lost their invitation can still be mailed a link, and is then online" {
  play(() => {
    town = morning(invited: ["Ray"]).town
    wait(24h)
    since = checkpoint()
    anonymous().send(Server.reset.send_link("ray@example.com"))
    expect town.clerk.send(Server.roster.one(town.id("Ray"))).standing is :invited
    _ = accept_invitation("ray", since)
    expect town.clerk.send(Server.roster.one(town.id("Ray"))).standing is :online
  })
}

test "“Send it again” replaces the first link, and the second puts them online" with test_tabs {
  play(() => {
    (town, first) = (Town("Dot"), checkpoint())
    town.invite("Dot")
    (old_link, second) = (mailed_code("Dot", first), checkpoint())
    tab = town.clerk.open_tab("/roster/{town.id("Dot")}")
    tab.click("Send it again")
    new_link = mailed_code("Dot", second)
    expect choose_password(old_link) fails e and e.code == "bad-link"
    choose_password(new_link)
    tab.visit("/roster")
    expect tab.texts(css("tbody td:last-child")) == ["Online"]
  })
}

test "a clerk who hasn't chosen a password isn't mailed about a count either" {
  play(() => {
    (scene, since) = (morning(), checkpoint())
    scene.town.clerk.send(Server.clerks.invite("Gil", "gil@example.com"))
    scene.town.clerk.send(scene.town.posting(scene.id, "Ray"))
    scene.offer("Rex", "Ray")
    expect all_mail_to("Gil", since).map(it => it.contains("To choose a password")) == [true]
  })
}
