// The clerk's desk for one count.
import calls
import icons { Icon }
import router
import widgets/dialog
import widgets/menus
import ../../src/board
import ../../src/counts { Heading }
import ./count_forms { EditCountDialog }
import ./count_parts { Stage, WhenAndWhere }
import ./cover_board { CoverBoard }
import ./history_list { HistoryList }
import ./layout { BackLink, Shell }
import ./news { UntoldList }
import ./seating_plan { SeatingPlan }
import ../../src/history
import ../../src/lineups
import ../../src/notices
import ../../src/seats
import ../../src/undoing

view CountScreen(id: Text) at "/counts/{id}" in Shell {
  live summary = await Server.counts.one(id)
  live plan = await Server.seats.plan(id)
  live places = await Server.board.posted(id)
  live suggestions = await Server.lineups.suggested(id)
  live any_place = await Server.board.for_any_place(id)
  live undo = await Server.undoing.offered(id)
  live untold = await Server.notices.untold(id)
  live lines = await Server.history.of_count(id)
  live heading = @summary.heading
  live is_live = @heading.status is :published and not @summary.is_over

  <title>{@heading.details.title}</title>
  <header>
    <hgroup>
      <BackLink href="/counts">"Counts"</BackLink>
      <div class="row">
        <h1>{@heading.details.title}</h1>
        <Stage status={@heading.status} is_over={@summary.is_over}/>
      </div>
      <WhenAndWhere details={@heading.details}/>
      <p class="zone muted">"Time zone: {@summary.zone_name}"</p>
    </hgroup>
    if not @summary.is_over {
      <CountButtons heading={@heading} has_offers={@summary.has_offers}/>
    }
  </header>
  if not @heading.details.note.is_blank() {
    <p class="clerks-note"><strong>"Your note to volunteers: "</strong>{@heading.details.note}</p>
  }
  if @is_live {
    <CoverBoard
      count_id={id}
      details={@heading.details}
      places={@places}
      suggestions={@suggestions}
      any_place={@any_place}
      undo={@undo}
    />
  }
  <SeatingPlan
    id={id}
    plan={@plan}
    is_published={@heading.status is :published}
    posted_ids={@places.map(place => place.counter.person.id)}
    is_over={@summary.is_over}
  />
  if @is_live or not @untold.is_empty() { <UntoldList count_id={id} untold={@untold}/> }
  if not @lines.is_empty() { <HistoryList lines={@lines}/> }
}

view CountButtons(heading: Heading, has_offers: Bool) {
  live decision = calls.deciding_on(heading)
  var is_editing = false

  action publish() {
    skip if running

    detail = "Volunteers will see the count, and each counter their own table and partner."
    if await dialog.confirm("Publish this count?", detail, accept: "Publish it") {
      await Server.counts.publish(@decision.seen)
    }
  }

  action delete_draft() {
    skip if running

    if await dialog.confirm("Delete this draft?", accept: "Delete", is_destructive: true) {
      await Server.counts.cancel(@decision.seen)
      router.replace("/counts")
    }
  }

  action cancel() {
    skip if running

    detail = "Its counters will be told not to come. This can't be undone."
    if await dialog.confirm(
      "Cancel this count?",
      detail,
      accept: "Cancel the count",
      decline: "Keep it",
      is_destructive: true,
    ) {
      await Server.counts.cancel(@decision.seen)
    }
  }

  <div class="row">
    if heading.status is :draft {
      <button class="primary" on.click={publish()}>"Publish"</button>
    }
    <menus.Menu class="icon" aria-label="More">
      view label() { <Icon name={icons.ellipsis}/> }
      <menus.MenuItem on.click={@is_editing = true}>"Edit the details"</menus.MenuItem>
      <menus.MenuLink href="/counts/{heading.id}/door-list">"Print a door list"</menus.MenuLink>
      if heading.status is :draft {
        <menus.MenuItem on.click={delete_draft()}>"Delete this draft"</menus.MenuItem>
      } else {
        <menus.MenuItem on.click={cancel()}>"Cancel this count"</menus.MenuItem>
      }
    </menus.Menu>
    if @is_editing {
      <EditCountDialog heading={heading} has_offers={has_offers} on.close={@is_editing = false}/>
    }
  </div>
}
