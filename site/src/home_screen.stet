// A volunteer's one screen. A clerk is sent on to the list of counts.
import router
import ../../src/agenda { Agenda }
import ./layout { Shell }
import ./sitting_card { SittingCard }

view HomeScreen() at "/" in Shell {
  live agenda = await Server.agenda.mine()

  task redirect {
    if @agenda is none { router.replace("/counts") }
  }

  if @agenda is some(mine) { <VolunteerHome agenda={mine}/> }
}

view VolunteerHome(agenda: Agenda) {
  <title>"Your counts"</title>
  <div class="agenda stack">
    <h1>"Hello, {agenda.name}"</h1>
    if agenda.sittings.is_empty() {
      <p class="empty">
        "No count is coming up. The next one will be here once the clerk publishes it."
      </p>
    }
    for sitting in agenda.sittings { <SittingCard sitting={sitting}/> }
    <p class="muted">
      "The clerk has you down as "
      <strong class="own-affiliation">{agenda.affiliation}</strong>
      ". Other volunteers aren't shown that. If it's wrong, tell the clerk."
    </p>
  </div>
}
