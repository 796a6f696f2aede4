// The clerk's list of affiliations.
import editing { Draft }
import ../../src/parties { Party }
import ./layout { Field, Shell }

view PartiesScreen() at "/affiliations" in Shell {
  live parties = await Server.parties.list()

  <title>"Affiliations"</title>
  <header>
    <hgroup>
      <h1>"Affiliations"</h1>
      <p>
        "Two people who have the same one never share a table. That goes for “Unaffiliated” too."
      </p>
    </hgroup>
  </header>
  <div class="with-sidebar">
    if @parties.is_empty() {
      <p class="empty">
        "List each affiliation once, such as Democratic, Republican and Unaffiliated."
      </p>
    } else {
      <ul class="list">
        for party in @parties { <PartyRow party={party}/> }
      </ul>
    }
    <form
      class="card"
      on.submit={
        _ = await Server.parties.add(form)
        form.reset()
      }
    >
      <Field label="New affiliation" name="name" required autocomplete="off"/>
      <button class="primary">"Add"</button>
    </form>
  </div>
}

view PartyRow(party: Party) {
  var is_renaming = false

  <li tabindex="-1">
    if @is_renaming {
      <RenameForm party={party} on.close={@is_renaming = false}/>
    } else {
      <div>
        <strong class="party-name">{party.name}</strong>
        <small>{party.volunteer_count.with_noun("volunteer", "volunteers")}</small>
      </div>
      if party.volunteer_count == 0 {
        <button
          class="ghost small"
          aria-label="Remove {party.name}"
          on.click={await Server.parties.remove(party.id)}
        >
          "Remove"
        </button>
      }
      <button class="small" aria-label="Rename {party.name}" on.click={@is_renaming = true}>
        "Rename"
      </button>
    }
  </li>
}

view RenameForm(party: Party, on.close) {
  var draft = Draft.of(party.name)

  <form
    class="row"
    edits={edit @draft}
    key={party.id}
    on.submit={
      await Server.parties.rename(party.id, form)
      on.close()
    }
  >
    <div><input aria-label="Name" value={edit @draft} required autofocus/></div>
    <button>"Save"</button>
    <button type="button" class="ghost" on.click={on.close()}>"Cancel"</button>
  </form>
}
