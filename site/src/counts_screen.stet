// The clerk's list of counts.
import icons { Icon }
import ../../src/counts { Summary }
import ./count_forms { NewCountDialog }
import ./count_parts { DayLeaf, Stage, when }
import ./layout { Shell }

view CountsScreen() at "/counts" in Shell {
  live all = await Server.counts.list()
  live upcoming = @all.filter(summary => not summary.is_over)
  live past = @all.filter(summary => summary.is_over).reversed()
  var is_adding = false

  <title>"Counts"</title>
  <header>
    <h1>"Counts"</h1>
    <button class="primary" on.click={@is_adding = true}>
      <Icon name={icons.plus}/>"Plan a count"
    </button>
  </header>
  if @upcoming.is_empty() {
    <div class="empty">
      <p>"No count is coming up."</p>
      <p>
        "Put your volunteers on the "
        <a href="/roster">"roster"</a>
        ", and then plan a count and seat them."
      </p>
    </div>
  }
  <div class="upcoming stack">
    for summary in @upcoming key summary.heading.id { <CountLink summary={summary}/> }
  </div>
  if not @past.is_empty() {
    <h2>"Over"</h2>
    <div class="past stack">
      for summary in @past key summary.heading.id { <CountLink summary={summary}/> }
    </div>
  }
  if @is_adding { <NewCountDialog on.close={@is_adding = false}/> }
}

view CountLink(summary: Summary) {
  details = summary.heading.details

  <a class="card count-link" href="/counts/{summary.heading.id}">
    <DayLeaf day={details.day}/>
    <div>
      <strong>{details.title}</strong>
      <p class="muted">"{when(details)} · {summary.table_count.with_noun("table", "tables")}"</p>
    </div>
    <div class="row">
      if not summary.is_over and summary.posted_places > 0 {
        <span class="badge danger">"{summary.posted_places} can't come"</span>
      }
      if not summary.is_over and summary.empty_seats > 0 {
        <span class="badge warning">
          {summary.empty_seats.with_noun("empty seat", "empty seats")}
        </span>
      }
      <Stage status={summary.heading.status} is_over={summary.is_over}/>
    </div>
  </a>
}
