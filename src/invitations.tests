// Clerks invite, disable and enable one another at random. After each step, this compares who is a
// clerk, and who could still become one, with a plain list.
import random
import server/scenarios { TestClient }
import ./clerks
import ./support/accounts { choose_password, id_of, send_invitation, signed_in, town_clerk }
import ./support/play { play }

with scenarios

const names: List<Text> = ["ann", "bea", "cy", "dee", "eve"]

// `sender` is none once they've chosen a password. `link` is the one that should work, if any.
data Account { sender: Text?, link: Text?, is_disabled: Bool = false }

// `links` has every one that has been mailed, with whom it was for.
data Office {
  rng: random.Rng,
  accounts: Map<Text, Account>,
  sessions: Map<Text, TestClient>,
  links: List<(Text, Text)> = [],
  ended_by_disabling: Int = 0,
}

fn Office.client(self, name: Str) -> TestClient {
  @sessions.get(name) else panic("they're signed in")
}

fn Office.invite(edit self, actor: Text, name: Text) {
  if @accounts.get(name) is some(it) and (it.sender is none or it.is_disabled) {
    expect send_invitation(@client(actor), name) fails _
    return
  }

  link = send_invitation(@client(actor), name)
  @links.push((name, link))
  @accounts[name] = Account { sender: actor, link }
}

fn Office.try_links(edit self, name: Text) {
  for (_, link) in @links.filter(it => it.0 == name) {
    if @accounts.get(name)?.link == link {
      choose_password(link)
      @accounts[name] = Account { sender: none, link: none }
      @sessions[name] = signed_in(name)
    } else {
      expect choose_password(link) fails e and e.code == "bad-link"
    }
  }

  @links.retain(it => it.0 != name)
}

fn Office.switch(edit self, actor: Text, name: Text) {
  account = @accounts.get(name) else return
  if name == actor { return }
  is_disabled = not account.is_disabled
  @client(actor).send(Server.clerks.set_disabled(id_of(@client(actor), name), is_disabled))
  @accounts[name] = Account { sender: account.sender, link: none, is_disabled }
  if is_disabled {
    _ = @sessions.swap_remove(name)
    @ended_by_disabling += @accounts.count((_, it) => it.sender == name)
    @accounts.retain((_, it) => it.sender != name)
  } else if @accounts.get(name)?.sender is none {
    @sessions[name] = signed_in(name)
  }
}

fn Office.step(edit self) {
  actor = copy @sessions.keys()[@rng.below(@sessions.size)]
  (name, active) = (names[@rng.below(names.size)], @sessions.keys())
  match @rng.below(8) {
    0..=3 => @invite(actor, name)
    4 => @try_links(name)
    5 => @switch(actor, active[@rng.below(active.size)])
    else => @switch(actor, (names + ["clerk"])[@rng.below(names.size + 1)])
  }

  listed = @client(actor).send(Server.clerks.list())
  expect listed.map(it => (it.email, it.is_invited, it.is_disabled)).sorted()
    == @accounts
      .map((who, it) => ("{who}@example.com", it.sender is not none, it.is_disabled))
      .sorted()
}

test "however clerks come and go, nobody becomes one by an invitation whose sender was disabled" {
  seed = each(1..=8)
  play(() => {
    var office = Office {
      rng: random.new(seed),
      accounts: Map.of(["clerk"], name => (Text(name), Account { sender: none, link: none })),
      sessions: Map.of(["clerk"], name => (Text(name), town_clerk())),
    }

    office.invite("clerk", "ann")
    office.try_links("ann")
    for _ in 0..50 { office.step() }
    for name in names { office.try_links(name) }
    expect office.ended_by_disabling > 0  // Otherwise the run was too quiet to show anything.
  })
}
