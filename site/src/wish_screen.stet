// Every talk, and the points that this attendee has given them.
import icons { Icon }
import locale
import text_search
import ../../share/limits { point_budget }
import ../../share/stage { Stage }
import ../../share/subject { Subject }
import ../../src/meeting
import ../../src/talks { Talk }
import ../../src/wishes
import ./layout { Shell }
import ./point_controls { Budget, PointStepper }
import ./talk_parts { TalkSummary }

view WishScreen(
  edit search: Text = "",
  edit subject: Subject? = none,
  edit only_wished: Bool = false,
) at "/wishes" in Shell {
  live overview = await Server.meeting.overview()
  live all_talks = await Server.talks.list()
  live saved = await Server.wishes.mine()

  // Points show as they're given, and go back if the server refuses them.
  live given = {
    var points = Map.of(@saved, wish => (wish.talk_id, wish.points))
    for call in Server.wishes.give.pending { points[call.args.talk_id] = call.args.points }
    points
  }

  live left = point_budget - @given.values().sum()
  live is_open = @overview.stage.takes_wishes()
  live found = by_title(@all_talks.filter(talk => {
    matches(talk, @search, @subject) and (not @only_wished or (@given.get(talk.id) else 0) > 0)
  }))

  <title>"Wish list"</title>
  <hgroup>
    <h1>"Wish list"</h1>
    <p><Icon name={icons.lock}/>" Only you can see these points. {guidance(@overview.stage)}"</p>
  </hgroup>
  <div class="wish-bar">
    <div class="row filters">
      <input type="search" aria-label="Search talks" placeholder="Search" value={edit @search}/>
      <select aria-label="Subject" value={edit @subject}>
        <option value="">"All subjects"</option>
        for choice in Subject.all {
          <option value={choice.name}>{choice.title}</option>
        }
      </select>
      <label><input type="checkbox" checked={edit @only_wished}/>"On my list"</label>
    </div>
    <Budget left={@left}/>
  </div>
  if @found.is_empty() {
    <p class="empty">
      if @all_talks.is_empty() { "No talks have been entered yet." } else { "No talks match." }
    </p>
  }
  <ul class="talk-list" tabindex="-1">
    for talk in @found {
      <WishRow talk={talk} points={@given.get(talk.id) else 0} left={@left} is_open={@is_open}/>
    }
  </ul>
}

table guidance(stage: Stage) -> Str {
  :preparing or :talks => "You can give them once the call for talks has closed."
  :wishes              => "The more a talk gets, the harder we try to keep it clear for you."
  :planning            => "They can't be changed while the timetable is being built."
  :published           => "The timetable is out, so changes now only affect your own route."
}

fn matches(talk: Talk, search: Str, subject: Subject?) -> Bool {
  details = talk.details
  text =
    "{details.title} {talk.speaker} {details.affiliation} {details.coauthors} {details.abstract}"
  (subject is none or subject == details.subject) and text_search.contains(text, search)
}

// In the order of entry, early talks would get more attention.
fn by_title(take listed: List<Talk>) -> List<Talk> {
  locale.sort_by(edit listed, talk => talk.details.title)
  listed
}

view WishRow(talk: Talk, points: Int, left: Int, is_open: Bool) {
  <li class="card" class.wished={points > 0}>
    <TalkSummary talk={talk}/>
    if talk.is_mine {
      <span class="badge primary">"Your talk"</span>
    } else if is_open {
      <PointStepper talk={talk} points={points} left={left}/>
    } else if points > 0 {
      <span class="badge primary">{points.with_noun("point", "points")}</span>
    }
  </li>
}
