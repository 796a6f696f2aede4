// The clerks' accounts. For anyone else the query is refused, and they get the error page.
import avatar { Avatar }
import ../../src/clerks { Clerk }
import ./layout { Field, Shell }

view ClerksScreen() at "/clerks" in Shell {
  live everyone = await Server.clerks.list()

  <title>"Clerks"</title>
  <header>
    <hgroup>
      <h1>"Clerks"</h1>
      <p>"Every clerk sees all affiliations, accepts cover, and can disable any other clerk."</p>
    </hgroup>
  </header>
  <div class="with-sidebar">
    <ul class="list">
      for clerk in @everyone { <ClerkRow clerk={clerk}/> }
    </ul>
    <form
      class="card"
      on.submit={
        await Server.clerks.invite(form)
        form.reset()
      }
    >
      <h2>"Invite a deputy"</h2>
      <Field label="Their name" name="name" required autocomplete="off"/>
      <Field label="Their email" name="email" type="email" required autocomplete="off"/>
      <button class="primary">"Invite"</button>
    </form>
  </div>
}

view ClerkRow(clerk: Clerk) {
  <li tabindex="-1">
    <Avatar name={clerk.name}/>
    <div><strong>{clerk.name}</strong><small>{clerk.email}</small></div>
    if clerk.is_invited { <span class="badge">"Invited"</span> }
    if clerk.is_disabled { <span class="badge danger">"Disabled"</span> }
    if clerk.is_me {
      <span class="badge">"You"</span>
    } else {
      verb = if clerk.is_disabled { "Enable" } else { "Disable" }
      <button
        class="small"
        aria-label="{verb} {clerk.name}"
        on.click={await Server.clerks.set_disabled(clerk.id, not clerk.is_disabled)}
      >
        {verb}
      </button>
    }
    if clerk.is_invited {
      <button
        class="small"
        aria-label="Withdraw {clerk.name}'s invitation"
        on.click={await Server.clerks.withdraw(clerk.id)}
      >
        "Withdraw"
      </button>
    }
  </li>
}
