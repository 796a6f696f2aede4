// The clerk's roster, as a table to search and sort.
import editing { Draft }
import icons { Icon }
import router
import extra/data_table { DataTable, FilterOption }
import widgets/dialog
import widgets/toasts
import ../../src/parties { Party }
import ../../src/roster { Details }
import ./layout { Shell }
import ./volunteer_screen { VolunteerFields }

const standings: List<FilterOption> = [
  FilterOption { value: "online", label: "Online" },
  FilterOption { value: "invited", label: "Invited" },
  FilterOption { value: "phone_only", label: "Phone only" },
  FilterOption { value: "retired", label: "Retired" },
]

view RosterScreen() at "/roster" in Shell {
  live entries = await Server.roster.list()
  live parties = await Server.parties.list()
  var is_adding = false

  live columns = [
    data_table.column("details.name", "Name"),
    data_table.column("affiliation", "Affiliation", filter: true),
    data_table.column("details.phone", "Phone", sortable: false),
    data_table.column("standing", "Standing", options: standings),
  ]
  live table = data_table.table(@entries, entry => entry.id, @columns, default_sort: "details.name")

  action offer_invitation(id: Text) {
    restart if running

    @is_adding = false
    if await toasts.show_with_button("Added to the roster.", "Invite them", kind: :success) {
      router.push("/roster/{id}")
    }
  }

  <title>"Roster"</title>
  <header>
    <hgroup>
      <h1>"Roster"</h1>
      <p>"Only clerks see this list. Each volunteer sees just their own affiliation."</p>
    </hgroup>
    if not @parties.is_empty() {
      <button class="primary" on.click={@is_adding = true}>
        <Icon name={icons.user_plus}/>"Add a volunteer"
      </button>
    }
  </header>
  if @parties.is_empty() {
    <div class="empty">
      <p>"Each volunteer needs an affiliation, so begin with the ones that your town uses."</p>
      <a class="button primary" href="/affiliations">"List the affiliations"</a>
    </div>
  } else {
    <DataTable table={@table} label="Volunteers" empty="Nobody is on the roster yet.">
      view cell(entry, field) {
        match field {
          "details.name" => <a class="row-link" href="/roster/{entry.id}">{entry.details.name}</a>
          else => "{@table.cell_text(entry, field)}"
        }
      }
    </DataTable>
  }
  if @is_adding {
    <NewVolunteer
      parties={@parties}
      on.add={offer_invitation(value)}
      on.close={@is_adding = false}
    />
  }
}

view NewVolunteer(parties: List<Party>, on.add: Text, on.close) {
  var draft = Draft<Details>.blank()

  <dialog.Dialog aria-label="Add a volunteer" on.close={on.close()}>
    <form
      edits={edit @draft}
      key={1}
      on.submit={
        id = await Server.roster.add(form)
        form.reset()
        await on.add(id)
      }
    >
      <h2>"Add a volunteer"</h2>
      <VolunteerFields details={edit @draft} parties={parties}/>
      <footer>
        <button type="button" on.click={on.close()}>"Cancel"</button>
        <button class="primary">"Add"</button>
      </footer>
    </form>
  </dialog.Dialog>
}
