// The pieces that describe a count, for clerks and volunteers alike.
import icons { Icon }
import locale
import time
import ../../src/count { Details, Status }

// A leaf from a tear-off calendar. The words beside it give the day to a screen reader.
pub view DayLeaf(day: time.Date) {
  <span class="day-leaf" aria-hidden="true">
    <span>{locale.date(day, :short_month)}</span>
    <b>"{day.day}"</b>
  </span>
}

pub fn when(details: Details) -> Text { "{locale.date(details.day, :full)}, {hours(details)}" }

fn hours(details: Details) -> Text { "{locale.time(details.start)} to {locale.time(details.end)}" }

pub view WhenAndWhere(details: Details) {
  <p class="facts">
    <span>
      <Icon name={icons.calendar}/><span class="when">{locale.date(details.day, :full)}</span>
    </span>
    <span><Icon name={icons.clock}/><span class="when">{hours(details)}</span></span>
    <span><Icon name={icons.map_pin}/><span>{details.venue}</span></span>
  </p>
}

pub view Stage(status: Status, is_over: Bool) {
  match status {
    :draft => <span class="stage badge">"Draft"</span>
    :canceled => <span class="stage badge danger">"Canceled"</span>
    :published if is_over => <span class="stage badge">"Finished"</span>
    :published => <span class="stage badge success">"Published"</span>
  }
}
