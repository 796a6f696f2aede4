// The dialogs that plan a count and edit one.
import editing { Draft }
import locale
import router
import widgets/dialog
import ../../src/count { Details }
import ../../src/counts { Heading }
import ./layout { Field }

pub view NewCountDialog(on.close) {
  var draft = Draft<Details>.blank()

  <dialog.Dialog aria-label="Plan a count" on.close={on.close()}>
    <form
      edits={edit @draft}
      key={1}
      on.submit={
        id = await Server.counts.add(locale.zone_name() else "UTC", form)
        form.reset()
        router.push("/counts/{id}")
      }
    >
      <h2>"Plan a count"</h2>
      <CountFields details={edit @draft}/>
      <Field label="Tables" name="tables" type="number" value="6" required/>
      <footer>
        <button type="button" on.click={on.close()}>"Cancel"</button>
        <button class="primary">"Create"</button>
      </footer>
    </form>
  </dialog.Dialog>
}

pub view EditCountDialog(heading: Heading, has_offers: Bool, on.close) {
  var draft = Draft.of(heading.details)

  <dialog.Dialog aria-label="Edit the count" on.close={on.close()}>
    <form
      edits={edit @draft}
      key={heading.id}
      on.submit={
        await Server.counts.update(heading.id, form)
        on.close()
      }
    >
      <h2>"Edit the count"</h2>
      if has_offers {
        <p class="alert warning">
          "A new day, an earlier start or a later end will end every offer to cover. "
          "Shorter hours, or a new venue, title or note, will leave them standing."
        </p>
      }
      <CountFields details={edit @draft}/>
      <footer>
        <button type="button" on.click={on.close()}>"Cancel"</button>
        <button class="primary">"Save"</button>
      </footer>
    </form>
  </dialog.Dialog>
}

view CountFields(edit details: Draft<Details>) {
  <Field label="Title" value={edit @details.title} placeholder="Annual town election" required/>
  <Field label="Venue" value={edit @details.venue} placeholder="Town Hall, upstairs" required/>
  <div class="times">
    <Field label="Day" type="date" value={edit @details.day} required/>
    <Field label="Starts" type="time" value={edit @details.start} required/>
    <Field label="Over by" type="time" value={edit @details.end} required/>
    <small class="muted">"Allow for a late finish. Nothing can be changed once it's over."</small>
  </div>
  <div>
    <label>"Note for volunteers (optional)" <textarea value={edit @details.note}></textarea></label>
  </div>
}
