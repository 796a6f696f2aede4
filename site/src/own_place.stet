// A counter's table and partner, and their way to ask for cover.
import icons { Icon }
import widgets/dialog
import ../../src/access { Place }
import ../../src/cover

pub view OwnPlace(count_id: Text, place: Place, is_posted: Bool) {
  var is_asking = false

  <dl class="place-card">
    <div><dt>"Your table"</dt><dd class="table-number">"{place.table}"</dd></div>
    <div><dt>"Your partner"</dt><dd class="partner">{place.partner else "Not chosen yet"}</dd></div>
  </dl>
  if is_posted {
    <div class="callout waiting" role="status">
      <Icon name={icons.hourglass}/>
      <div>
        <strong>"Your place is posted, and it's still yours."</strong>
        <p>"You're responsible for it until the clerk accepts someone to cover."</p>
      </div>
      <button on.click={await Server.cover.take_back(count_id)}>"I can come after all"</button>
    </div>
  } else {
    <div><button on.click={@is_asking = true}>"I can't come"</button></div>
  }
  if @is_asking and not is_posted {
    <PostDialog count_id={count_id} on.close={@is_asking = false}/>
  }
}

view PostDialog(count_id: Text, on.close) {
  <dialog.Dialog aria-label="Post your place" on.close={on.close()}>
    <form
      on.submit={
        await Server.cover.post(count_id, form)
        await on.close()
      }
    >
      <h2>"Post your place"</h2>
      <p>
        "The reserves will be asked to cover it. It stays yours until the clerk accepts one of them."
      </p>
      <div>
        <label>
          "Note for the clerk (optional)"
          <textarea name="reason" data-never-store=""></textarea>
        </label>
      </div>
      <footer>
        <button type="button" on.click={on.close()}>"Cancel"</button>
        <button class="primary">"Post my place"</button>
      </footer>
    </form>
  </dialog.Dialog>
}
