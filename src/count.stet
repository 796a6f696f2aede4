// A count is one sitting, at which ballots are counted at numbered tables of two.
import time
import tzdata
import zone

pub type Title = Text
  where not it.is_blank() and it.char_count() <= 80, "Enter a title of up to 80 characters."

pub type Venue = Text
  where not it.is_blank() and it.char_count() <= 120, "Say where it is, in up to 120 characters."

pub type Note = Text where it.char_count() <= 500, "Keep it to 500 characters."

// The day and the times are as the town's calendars and clocks show them.
pub data Details {
  title: Title,
  venue: Venue,
  day: time.Date,
  start: time.TimeOfDay,
  end: time.TimeOfDay,
  note: Note,
}

pub data Hours { from: Moment, until: Moment }

// One count may start at the moment when another ends.
pub fn Hours.overlaps(self, other: Hours) -> Bool {
  claim result == any moment: Moment {
    @from <= moment < @until and other.from <= moment < other.until
  }

  max(@from, other.from) < min(@until, other.until)
}

// Volunteers can't see a draft.
pub type Status = draft | published | canceled

pub data Count {
  details: Details,
  zone_name: Text,
  hours: Hours,
  seats: List<Text?>,
  status: Status = :draft,
  excused: List<Text> = [],  // those who posted their place, and have been released from it
  revision: Int = 0,         // how many times it has been given another day, hours or venue
}

pub fn Count.has_time_and_venue_of(self, other: Count) -> Bool {
  @hours == other.hours and @details.venue == other.details.venue
}

// Whether this gives a new time or venue to a count that people have already heard of.
pub fn Count.reschedules(self, earlier: Count) -> Bool {
  earlier.status is :published and not @has_time_and_venue_of(earlier)
}

// A draft whose day has gone by isn't over, since it can still be given another.
pub fn Count.is_over(self, now: Moment) -> Bool {
  claim result == (@status is :canceled or (@status is :published and now >= @hours.until))

  match @status {
    :draft => false
    :published => now >= @hours.until
    :canceled => true
  }
}

// Returns someone who has seats at two counts that overlap, and the titles of those.
pub fn double_booking(counts: [Count]) -> (Text, Text, Text)? {
  claim (result is none) == every i in 0..counts.size {
    every j in i + 1..counts.size {
      if counts[i].hours.overlaps(counts[j].hours) {
        every occupant in counts[i].seats { occupant is none or not counts[j].seats.has(occupant) }
      }
    }
  }

  for i, one in counts {
    for j in i + 1..counts.size {
      other = counts[j]
      if one.hours.overlaps(other.hours) and seated_at_both(one, other) is some(id) {
        return (id, one.details.title, other.details.title)
      }
    }
  }

  none
}

fn seated_at_both(one: Count, other: Count) -> Text? {
  one.seats.first_where(occupant => occupant is not none and other.seats.has(occupant)) else none
}

// A count that ends no later than it starts runs past midnight. Returns none if the zone is
// unknown.
pub fn Details.hours_in(self, zone_name: Str) -> Hours? {
  town = try tzdata.load(zone_name)
  last_day = if @end > @start { @day } else { try @day.plus_days(1) }
  Hours { from: moment_at(town, @day, @start), until: moment_at(town, last_day, @end) }
}

// When the clocks change, this takes the later reading, so that a count never closes early.
fn moment_at(town: zone.Zone, date: time.Date, clock: time.TimeOfDay) -> Moment {
  match town.to_moment(zone.LocalTime { date, time: clock }) {
    :unique(moment) | :ambiguous(_, moment) | :skipped(_, moment) => moment
  }
}
