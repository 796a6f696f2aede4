// One volunteer's entry on the roster.
import editing { Draft }
import widgets/dialog
import widgets/toasts
import ../../src/parties { Party }
import ../../src/retiring
import ../../src/roster { Details }
import ./layout { BackLink, Field, Shell }
import ./sign_in_card { SignInCard }
import ../../src/sign_ins

view VolunteerScreen(id: Text) at "/roster/{id}" in Shell {
  live entry = await Server.roster.one(id)
  live parties = await Server.parties.list()
  live sign_in = await Server.sign_ins.of_volunteer(id)
  var draft = Draft.of(@entry.details)

  <title>{@entry.details.name}</title>
  <header>
    <hgroup>
      <BackLink href="/roster">"Roster"</BackLink>
      <h1>{@entry.details.name}</h1>
    </hgroup>
  </header>
  <div class="with-sidebar">
    <form
      class="card"
      edits={edit @draft}
      key={id}
      on.submit={
        await Server.roster.update(id, form)
        toasts.show("Saved.", kind: :success)
      }
    >
      <VolunteerFields details={edit @draft} parties={@parties}/>
      <footer><button class="primary">"Save"</button></footer>
    </form>
    <div class="stack">
      if @entry.standing is not :retired {
        <SignInCard id={id} name={@entry.details.name} sign_in={@sign_in}/>
      }
      <RetireCard id={id} name={@entry.details.name} is_retired={@entry.standing is :retired}/>
    </div>
  </div>
}

view RetireCard(id: Text, name: Text, is_retired: Bool) {
  action retire() {
    skip if running

    detail = "Their sign-in and their offers are removed. Past counts will still name them."
    if await dialog.confirm(
      "Retire {name}?",
      detail,
      accept: "Retire {name}",
      is_destructive: true,
    ) {
      await Server.retiring.retire(id)
    }
  }

  <div class="card stack">
    if is_retired {
      <h2>"Retired"</h2>
      <p class="muted">"{name} isn't seated, or asked to cover."</p>
      <div><button on.click={await Server.retiring.bring_back(id)}>"Bring back"</button></div>
    } else {
      <h2>"No longer counting?"</h2>
      <p class="muted">"Someone who has retired isn't seated, or asked to cover."</p>
      <div><button on.click={retire()}>"Retire"</button></div>
    }
  </div>
}

pub view VolunteerFields(edit details: Draft<Details>, parties: List<Party>) {
  <Field label="Name" value={edit @details.name} required autocomplete="off"/>
  <div>
    <label>
      "Affiliation"
      <select value={edit @details.party_id} required data-never-store="">
        <option value="">"Choose one"</option>
        for party in parties { <option value={party.id}>{party.name}</option> }
      </select>
    </label>
  </div>
  <Field label="Phone (optional)" type="tel" value={edit @details.phone} autocomplete="off"/>
}
