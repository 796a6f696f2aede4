// Where a clerk gives a volunteer a way to sign in, or takes it away.
import calls
import widgets/dialog
import widgets/toasts
import ../../src/sign_ins { SignIn }
import ./layout { Field }

pub view SignInCard(id: Text, name: Text, sign_in: SignIn?) {
  <div class="card stack">
    <h2>"Sign-in"</h2>
    if sign_in is some(account) {
      <Account id={id} name={name} account={account}/>
    } else {
      <p class="muted">"{name} can't sign in yet, so you'd have to phone them about any change."</p>
      <form on.submit={await Server.sign_ins.invite(id, form)}>
        <Field label="Their email" name="email" type="email" required autocomplete="off"/>
        <button>"Send an invitation"</button>
      </form>
    }
  </div>
}

view Account(id: Text, name: Text, account: SignIn) {
  live decision = calls.deciding_on(account.account_id)

  <p>
    if account.has_accepted { "Signs in as " } else { "Invited at " }
    <strong>{account.email}</strong>
  </p>
  <div class="row">
    if not account.has_accepted {
      <button
        on.click={
          await Server.sign_ins.invite(id, account.email)
          toasts.show("A new link is on its way.", kind: :success)
        }
      >
        "Send it again"
      </button>
    }
    <button
      on.click={
        question = "Remove {name}'s sign-in?"
        detail = "They stay on the roster, and you can invite them again at any address."
        if await dialog.confirm(question, detail, accept: "Remove", is_destructive: true) {
          await Server.sign_ins.remove(id, @decision.seen)
        }
      }
    >
      "Remove sign-in"
    </button>
  </div>
}
