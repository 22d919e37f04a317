// The first screen says what the meeting is, and what there is to do now.
import icons { Icon }
import locale
import ../../share/stage { Stage }
import ../../src/account
import ../../src/meeting { Overview }
import ./layout { Shell }
import ./stage_steps { StageSteps }

view HomeScreen() at "/" in Shell {
  live overview = await Server.meeting.overview()
  live is_organizer = await Server.account.is_organizer()

  <title>{@overview.details.name}</title>
  <Banner overview={@overview}/>
  <StageSteps current={@overview.stage}/>
  <div class="columns top-aligned">
    <section class="card stack wide next-step">
      <NextStep stage={@overview.stage} is_organizer={@is_organizer}/>
    </section>
    <Promises/>
  </div>
}

view Banner(overview: Overview) {
  <div class="blackboard">
    <h1>{overview.details.name}</h1>
    <p class="row">
      if overview.first_day is some(first) and overview.last_day is some(last) {
        <span class="dates">
          <Icon name={icons.calendar}/>
          if first == last {
            {locale.date(first)}
          } else {
            "{locale.date(first)} to {locale.date(last)}"
          }
        </span>
      }
      if not overview.details.venue.is_blank() {
        <span><Icon name={icons.map_pin}/>{overview.details.venue}</span>
      }
    </p>
    if not overview.details.notice.is_blank() {
      <p class="notice">{overview.details.notice}</p>
    }
  </div>
}

view NextStep(stage: Stage, is_organizer: Bool) {
  match stage {
    :preparing => {
      <h2>"The meeting is being set up"</h2>
      <p>"The call for talks opens once the organizer has set the rooms and time slots."</p>
      if is_organizer {
        <a class="button primary" href="/organize">"Set up the meeting"</a>
      }
    }
    :talks => {
      <h2>"The call for talks is open"</h2>
      <p>"Enter your talk, and mark the times that you can't make. Wish lists open after that."</p>
      <a class="button primary" href="/speaking">"Go to my talks"</a>
    }
    :wishes => {
      <h2>"Which talks do you want to hear?"</h2>
      <p>"Spread your points over them, and the timetable will try to keep them apart."</p>
      <a class="button primary" href="/wishes">"Go to my wish list"</a>
    }
    :planning => {
      <h2>"The timetable is being built"</h2>
      <p>"Wish lists are closed for now. You'll get your own route as soon as it's published."</p>
    }
    :published => {
      <h2>"The timetable is out"</h2>
      <p>"Your route takes you to the talk that you wanted most in each slot."</p>
      <div class="row">
        <a class="button primary" href="/route">"See my route"</a>
        <a class="button" href="/timetable">"See the whole timetable"</a>
      </div>
    }
  }
}

view Promises() {
  <section class="stack promises">
    <p><Icon name={icons.lock}/>"Only you can see your wish list. Not even the organizers can."</p>
    <p><Icon name={icons.eye_off}/>"Nobody is shown how many points a talk drew."</p>
    <p><Icon name={icons.scale}/>"Points choose when a talk is given, and never whether it is."</p>
  </section>
}
