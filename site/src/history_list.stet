// What has happened to a count's seating since it was published.
import locale
import ../../src/history { Line }

pub view HistoryList(lines: List<Line>) {
  <section>
    <h2>"Changes since publishing"</h2>
    <ol class="history">
      for line in lines {
        <li>
          <p>{line.text}</p><small class="muted">"{line.clerk}, {locale.date_time(line.at)}"</small>
        </li>
      }
    </ol>
  </section>
}
