// The clerk's list of affiliations.
import ../../src/parties
import ./layout { Shell }

view PartiesScreen() at "/affiliations" in Shell {
  live parties = await Server.parties.list()

  <title>"Affiliations"</title>
  <h1>"Affiliations"</h1>
  <ul class="list">
    for party in @parties { <li><span class="party-name">{party.name}</span></li> }
  </ul>
  <form
    class="row"
    on.submit={
      _ = await Server.parties.add(form)
      form.reset()
    }
  >
    <div>
      <input name="name" aria-label="New affiliation" placeholder="New affiliation" required/>
    </div>
    <button class="primary">"Add"</button>
  </form>
}
