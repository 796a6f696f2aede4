// Who is warned, as they're seated, that the count has moved since they last had a part in it.
import calls
import test_tabs { css }
import server/scenarios { Checkpoint, kill, start }
import ./count { Details }
import ./seats
import ./support/mail { all_mail_to, from_now }
import ./support/planning { details, reschedule }
import ./support/play { play }
import ./support/scene { Scene }

with scenarios, test_tabs

const warning = "The time or the venue has changed."

type Change = venue | day_and_venue | later_start | there_and_back | title_and_note

fn make(scene: Scene, change: Change) {
  usual = details("Town election")
  at_the_gym = Details { ..copy usual, venue: "Gym" }
  plans: List<Details> = match change {
    :venue => [at_the_gym]
    :day_and_venue => [Details { ..details("Town election", "2027-03-09"), venue: "Gym" }]
    :later_start => [details("Town election", start: "21:00")]
    :there_and_back => [at_the_gym, usual]
    :title_and_note => [Details { ..usual, title: "Election", note: "Bring a pen." }]
  }

  for plan in plans { reschedule(scene.town.clerk, scene.id, plan) }
}

fn dot_offers_for_dan() -> Scene {
  scene = Scene("Dan Ray", "Dot Dave")
  scene.post("Dan")
  scene.offer("Dot", "Dan")
  scene
}

fn press_got_it(scene: Scene, name: Str) {
  _ = from_now()
  scene.client(name).open_tab("/").click("Got it")
}

// Their one letter, their screen and the clerk's list all have to agree.
fn sees_warning(scene: Scene, name: Str, since: Checkpoint) -> Bool {
  letters = all_mail_to(name, since)
  on_screen = scene.client(name).open_tab("/").has_text(css(".news"), warning)
  desk = scene.town.clerk.open_tab("/counts/{scene.id}")
  on_list = desk.texts(css(".untold li")).filter(it => it.starts_with(name))
  expect letters.map(it => it.contains(warning)) == [on_screen]
  expect on_list.map(it => it.contains("at a new time or venue")) == [on_screen]
  on_screen
}

// ## Undo

test "a counter whom Undo puts back is warned if the time or venue has changed since the Accept" {
  change = each(Change.day_and_venue, :later_start, :there_and_back, :title_and_note)
  play(() => {
    scene = dot_offers_for_dan()
    scene.accept_offer()
    press_got_it(scene, "Dan")
    make(scene, change)
    kill()
    start([])
    since = from_now()
    scene.undo()
    expect sees_warning(scene, "Dan", since) == (change != :title_and_note)
    expect all_mail_to("Dan", since)[0].contains("Your place is posted again")
    expect not sees_warning(scene, "Dot", since)
    expect all_mail_to("Dot", since)[0]
      .starts_with("You no longer have a seat, so you needn't come. Please")
    expect scene.mailed(since) == "Dan Dot"
  })
}

test "so is one whom it moves back, and nobody is warned of a change from before the Accept" {
  is_after = each(true, false)
  play(() => {
    scene = Scene("Dan Ray Don Uma", "Rex")
    scene.post("Dan")
    scene.offer("Rex", "Dan")
    if not is_after { make(scene, :venue) }
    scene.accept_offer()
    press_got_it(scene, "Dan")
    if is_after { make(scene, :venue) }
    press_got_it(scene, "Don")
    since = from_now()
    scene.undo()
    for name in ["Dan", "Don"] { expect sees_warning(scene, name, since) == is_after }
  })
}

// ## Offers

test "a reserve is warned if the time or venue has changed since they offered" {
  change = each(Change.venue, :later_start, :there_and_back, :title_and_note)
  play(() => {
    scene = dot_offers_for_dan()
    make(scene, change)
    since = from_now()
    scene.accept_offer()
    expect sees_warning(scene, "Dot", since) == (change != :title_and_note)
    expect scene.mailed(since) == "Dan Dot"
  })
}

test "that's so however they're seated" {
  way = each("by hand", "at another table", "by filling", "in a lineup")
  play(() => {
    scene = Scene("Dan Ray Dee Rita - Uma", "Dot")
    Scene { town, id, .. } = scene
    scene.post("Dan Dee")
    scene.offer("Dot", "Dan")
    make(scene, :venue)
    since = from_now()
    match way {
      "by hand" => town.assign(id, 0, "Dot")
      "at another table" => town.assign(id, 4, "Dot")
      "by filling" => _ = town.clerk.send(Server.seats.fill(id))
      else => scene.accept_lineup()
    }

    expect sees_warning(scene, "Dot", since)
  })
}

test "it goes by their latest offer that's standing" {
  is_withdrawn = each(false, true)
  play(() => {
    scene = dot_offers_for_dan()
    make(scene, :venue)
    scene.offer("Dot", "any")
    if is_withdrawn { scene.withdraw("Dot", "any") }
    since = from_now()
    scene.accept_offer()
    expect sees_warning(scene, "Dot", since) == is_withdrawn
  })
}

test "an offer that's sent again while it stands keeps its age, and one that's made afresh is new" {
  is_afresh = each(false, true)
  play(() => {
    scene = dot_offers_for_dan()
    make(scene, :venue)
    first = from_now()
    if is_afresh { scene.withdraw("Dot", "Dan") }
    scene.offer("Dot", "Dan")
    expect all_mail_to("clerk", first).size == if is_afresh { 1 } else { 0 }
    expect scene.mailed(first) == ""

    second = from_now()
    scene.accept_offer()
    expect sees_warning(scene, "Dot", second) == not is_afresh
  })
}

test "someone who has no offer standing isn't warned" {
  (name, change) = each(("Dave", Change.venue), ("Dot", Change.day_and_venue))
  play(() => {
    scene = dot_offers_for_dan()
    make(scene, change)
    since = from_now()
    scene.town.assign(scene.id, 0, name)
    expect not sees_warning(scene, name, since)
  })
}

test "an offer that Undo brings back is as old as it was" {
  play(() => {
    scene = dot_offers_for_dan()
    scene.offer("Dave", "Dan")
    scene.accept_offer()
    make(scene, :venue)
    scene.undo()
    since = from_now()
    scene.town.assign(scene.id, 0, "Dave")
    expect sees_warning(scene, "Dave", since)
  })
}
