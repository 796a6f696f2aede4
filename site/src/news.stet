// A change to someone's seat, as it's put to them and to the clerk who has to tell them.
import calls
import icons { Icon }
import ../../src/notices { News, Untold }

pub view NewsBanner(count_id: Text, news: News) {
  live decision = calls.deciding_on(news)

  <div class="callout news" role="status">
    <Icon name={icons.bell_ring}/>
    <div>
      <strong>
        match news.change {
          :seated(table) => "You're seated at Table {table}."
          :moved(from, to) => "You've been moved from Table {from} to Table {to}."
          :released => "You no longer have a seat, so you needn't come."
          :canceled => "You needn't come."
        }
        if news.is_rescheduled { " The time or the venue has changed." }
      </strong>
      <p>"Let the clerk know that you've seen this."</p>
    </div>
    <button class="primary" on.click={await Server.notices.acknowledge(count_id, @decision.seen)}>
      "Got it"
    </button>
  </div>
}

pub view UntoldList(count_id: Text, untold: List<Untold>) {
  <section tabindex="-1">
    <hgroup>
      <h2>"Still to hear"</h2>
      if untold.is_empty() {
        <p>"Everyone knows where they're expected."</p>
      } else {
        <p>
          "Each name goes when that person presses “Got it”, or when you've told them yourself."
        </p>
      }
    </hgroup>
    <ul class="calls untold">
      for entry in untold key entry.person.id { <UntoldRow count_id={count_id} entry={entry}/> }
    </ul>
  </section>
}

view UntoldRow(count_id: Text, entry: Untold) {
  live decision = calls.deciding_on(entry.news)

  <li>
    <div>
      <strong>{entry.person.name}</strong>
      <span class="change">
        match entry.news.change {
          :seated(table) => "is at Table {table}"
          :moved(from, to) => "moves from Table {from} to Table {to}"
          :released | :canceled => "needn't come"
        }
        if entry.news.is_rescheduled { ", at a new time or venue" }
      </span>
    </div>
    if not entry.is_online { <span class="badge warning">"Phone only"</span> }
    <span class="phone">{entry.person.phone}</span>
    <button
      class="small"
      aria-label="I've told {entry.person.name}"
      on.click={await Server.notices.mark_told(count_id, entry.person.id, @decision.seen)}
    >
      "I've told them"
    </button>
  </li>
}
