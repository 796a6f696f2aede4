// The room as the clerk sees it, with a seat on each side of each table.
import calls { Seen }
import icons { Icon }
import widgets/toasts
import ../../share/tables { max_tables }
import ../../src/roster { Person }
import ../../src/seats { TableChange }
import ./person_parts { PartyTag }
import ./seat_dialog { SeatDialog }

pub view SeatingPlan(
  id: Text,
  plan: List<Person?>,
  posted_ids: List<Text>,
  is_published: Bool,
  is_over: Bool,
) {
  live tables = plan.size / 2
  live filled = plan.count(person => person is not none)
  var chosen_seat: Size? = none

  <section>
    <header>
      <hgroup>
        <h2>"Tables"</h2>
        <p class="seats-filled">"{@filled} of {plan.size} seats filled"</p>
      </hgroup>
      if not is_over {
        <TableButtons id={id} tables={@tables} is_full={@filled == plan.size}/>
      }
    </header>
    <ol class="room">
      for table in 0..@tables {
        <li class="counting-table">
          for seat in table * 2..table * 2 + 2 {
            person = plan.get(seat) else none
            <Seat
              table={table + 1}
              person={person}
              is_posted={person is some(counter) and posted_ids.has(counter.id)}
              is_over={is_over}
              on.click={@chosen_seat = seat}
            />
          }
          <span class="tabletop">"Table {table + 1}"</span>
        </li>
      }
    </ol>
    if @chosen_seat is some(seat) and seat < plan.size and not is_over {
      <SeatDialog
        id={id}
        plan={plan}
        seat={seat}
        is_published={is_published}
        posted_ids={posted_ids}
        on.close={@chosen_seat = none}
      />
    }
  </section>
}

view Seat(table: Int, person: Person?, is_posted: Bool, is_over: Bool, ...button) {
  <button
    class="plain seat"
    disabled={is_over}
    class.posted={is_posted}
    class.vacant={person is none}
    aria-label="{person?.name else "Empty seat"} at Table {table}"
    ...
  >
    if person is some(counter) {
      <span class="seat-name">{counter.name}</span>
      // An affiliation may have changed since a past count, and would then mislead.
      if not is_over { <PartyTag person={counter}/> }
      if is_posted { <span class="badge warning">"Can't come"</span> }
    } else {
      <span class="seat-name">"Empty seat"</span>
    }
  </button>
}

view TableButtons(id: Text, tables: Int, is_full: Bool) {
  action fill() {
    skip if running

    seated = await Server.seats.fill(id)
    if seated == 0 {
      toasts.show("No reserves could be seated without leaving a table unmixed.", kind: :warning)
    } else {
      toasts.show("Seated {seated.with_noun("reserve", "reserves")}.", kind: :success)
    }
  }

  fn change_tables(change: TableChange) {
    // allow(unchecked-edit): a screen that has caught up shows the tables that the press acts on.
    await Server.seats.change_tables(id, Seen.of(tables), change)
  }

  <div class="row">
    if not is_full {
      <button class="small" on.click={fill()}>
        <Icon name={icons.wand_sparkles}/>"Fill empty seats"
      </button>
    }
    <button
      class="ghost small"
      on.click={await change_tables(:add)}
      disabled={tables >= max_tables}
    >
      <Icon name={icons.plus}/>"Add a table"
    </button>
    if tables > 1 {
      <button class="ghost small" on.click={await change_tables(:remove)}>
        <Icon name={icons.minus}/>"Remove Table {tables}"
      </button>
    }
  </div>
}
