// The sheet that counters sign as they arrive.
import icons { Icon }
import extra/data_table
import ../../src/counts
import ../../src/door_list
import ./count_parts { WhenAndWhere }
import ./layout { BackLink, Shell }

view DoorListScreen(id: Text) at "/counts/{id}/door-list" in Shell {
  live summary = await Server.counts.one(id)
  live arrivals = await Server.door_list.of_count(id)
  live details = @summary.heading.details

  live columns = [
    data_table.column("name", "Counter"),
    data_table.column("table", "Table"),
    data_table.column("signature", "Signature", has_data: false),
  ]
  live table =
    data_table.table(@arrivals, it => it.name, @columns, default_sort: "name", is_paged: false)

  <title>"Door list for {@details.title}"</title>
  <header>
    <hgroup>
      <BackLink href="/counts/{id}">"Back to the count"</BackLink>
      <h1>{@details.title}</h1>
      <WhenAndWhere details={@details}/>
    </hgroup>
    <button class="primary screen-only" on.click={Window.print()}>
      <Icon name={icons.printer}/>"Print"
    </button>
  </header>
  <data_table.Table
    table={@table}
    label="Counters"
    class="door-list"
    cards={false}
    empty="Nobody is seated yet."
  >
    view cell(arrival, field) {
      if field != "signature" { "{@table.cell_text(arrival, field)}" }
    }
  </data_table.Table>
}
