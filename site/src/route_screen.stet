// An attendee's own route through the meeting.
import browser { File }
import icons { Icon }
import locale
import time
import ../../share/span { Span }
import ../../src/itinerary { Offer, Route, Stop }
import ./calendar_file
import ./days { by_day, day_name }
import ./layout { Shell }
import ./talk_parts { TalkSummary, byline }

view RouteScreen() at "/route" in Shell {
  live found = await Server.itinerary.mine()

  <title>"My route"</title>
  <header>
    <h1>"My route"</h1>
    if @found is some(route) {
      if route.stops.any(stop => stop.going_to is not none) {
        <button on.click={download(route)}>
          <Icon name={icons.calendar_plus}/>"Add to calendar"
        </button>
      }
      <button on.click={Window.print()}><Icon name={icons.printer}/>"Print"</button>
    }
  </header>
  if @found is some(route) {
    <Totals route={route}/>
    <Days route={route}/>
  } else {
    <p class="empty">"Your route will be here once the timetable is published."</p>
  }
}

// Calendars are often shared, so the events leave out the points.
fn download(route: Route) {
  events = route.stops.filter_map(stop => {
    Offer { talk, room, .. } = try stop.going_to
    calendar_file.Event {
      id: talk.id,
      title: talk.details.title,
      description: "{byline(talk)}\n\n{talk.details.abstract}".trim(),
      location: room,
      span: stop.slot.span,
    }
  })

  Files.download(File([calendar_file.write(events, Clock.now())], "my-route.ics"))
}

view Totals(route: Route) {
  live heard = route.stops.filter_map(stop => stop.going_to).filter(offer => offer.points > 0)
  live missed = route.stops.flat_map(stop => clashing(stop)) + route.unplaced_wishes
  live kept = @heard.sum(offer => offer.points)
  live given = @kept + @missed.sum(offer => offer.points)

  if @given == 0 {
    <p class="alert">
      <span>
        "Give points in your " <a href="/wishes">"wish list"</a> " to fill in your route."
      </span>
    </p>
  } else {
    <dl class="stats">
      <div>
        <dt>"Wishes you'll hear"</dt><dd>"{@heard.size} of {@heard.size + @missed.size}"</dd>
      </div>
      <div class="own-points"><dt>"Points kept"</dt><dd>"{@kept} of {@given}"</dd></div>
    </dl>
  }
}

fn clashing(stop: Stop) -> List<Offer> { stop.others.filter(offer => offer.points > 0) }

view Days(route: Route) {
  var now = Clock.now()

  task keep_time {
    loop {
      await sleep(30s)
      @now = Clock.now()
    }
  }

  for day in by_day(route.stops.map(stop => stop.slot)) {
    <section class="day">
      <h2>{day_name(day.date)}</h2>
      <ol class="route">
        for stop in route.stops if stop.slot.span.day == day.date key stop.slot.id {
          <StopRow stop={stop} is_now={is_during(@now, stop.slot.span)}/>
        }
      </ol>
    </section>
  }
  if not route.unplaced_wishes.is_empty() {
    <section class="stack unplaced">
      <h2>"Wishes that aren't in the timetable"</h2>
      for offer in route.unplaced_wishes key offer.talk.id {
        <p>"{offer.talk.details.title}, by {offer.talk.speaker}"</p>
      }
    </section>
  }
}

// This takes the device to be in the venue's time zone, as it is on the day.
fn is_during(now: Moment, span: Span) -> Bool {
  local = now + (locale.utc_offset(now) else 0s)
  minute = time.time_of_day(local).ms_since_midnight() / 60_000
  time.date(local) == span.day and span.starts <= minute < span.ends
}

view StopRow(stop: Stop, is_now: Bool) {
  <li class.free={stop.going_to is none} aria-current={if is_now { "time" }}>
    <p class="when">
      {stop.slot.span.hours()}
      if is_now { <span class="badge primary">"Now"</span> }
    </p>
    if stop.going_to is some(offer) {
      <div class="card stop subject-{offer.talk.details.subject.hue}">
        <p class="row">
          <span class="whereabouts"><Icon name={icons.map_pin}/>{offer.room}</span>
          if offer.talk.is_mine {
            <span class="badge end reason primary">"You're speaking"</span>
          } else {
            <span class="badge end reason own-points">{points_text(offer)}</span>
          }
        </p>
        <TalkSummary talk={offer.talk}/>
        for missed in clashing(stop) key missed.talk.id {
          <p class="clash">"Clashes with " <Missed offer={missed}/></p>
        }
      </div>
    } else if stop.is_away {
      <div class="stop">
        <p>"You can't make this slot."</p>
        for missed in clashing(stop) key missed.talk.id {
          <p class="clash">"You'll miss " <Missed offer={missed}/></p>
        }
      </div>
    } else {
      <div class="stop">
        <p>
          if stop.others.is_empty() { "No talks" } else { "Free. You could drop in on:" }
        </p>
        for offer in stop.others key offer.talk.id {
          <p class="drop-in"><span>{offer.talk.details.title}</span>" in {offer.room}"</p>
        }
      </div>
    }
  </li>
}

view Missed(offer: Offer) {
  "{offer.talk.details.title} in {offer.room}"
  <span class="own-points">" ({points_text(offer)})"</span>
}

fn points_text(offer: Offer) -> Text { offer.points.with_noun("point", "points") }
