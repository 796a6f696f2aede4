// The offer to undo a count's latest Accept.
import calls
import icons { Icon }
import widgets/toasts
import ../../src/undoing { Undo }

pub view UndoBanner(count_id: Text, undo: Undo) {
  live decision = calls.deciding_on(undo.accept_id)
  live returning = undo.counters.map(it => "{it.name} at Table {it.table}")
  live released = undo.counters.filter(it => it.was_released).map(it => it.name)

  <div class="callout undo">
    <Icon name={icons.undo_2}/>
    <div>
      <strong>"The last Accept can still be undone."</strong>
      <p>"Would put back: {@returning.join(", ")}"</p>
      <p>"Would be posted again: {@released.join(", ")}"</p>
      <p>"Would go back to the reserves: {undo.reserves.join(", ")}"</p>
    </div>
    <button
      on.click={
        await Server.undoing.undo(count_id, @decision.seen)
        toasts.show("The Accept is undone.", kind: :success)
      }
    >
      "Undo"
    </button>
  </div>
}
