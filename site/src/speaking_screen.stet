// A speaker's own talks.
import icons { Icon }
import ../../share/limits { max_talks_each }
import ../../share/stage { Stage }
import ../../src/availability
import ../../src/meeting
import ../../src/talks { Talk }
import ../../src/timetable { Timetable }
import ./away_picker { AwayPicker }
import ./days { place_name }
import ./layout { Shell }
import ./talk_forms { EditTalkDialog, NewTalkDialog }
import ./talk_parts { TalkSummary, WithdrawButton }

view SpeakingScreen() at "/speaking" in Shell {
  live overview = await Server.meeting.overview()
  live all_talks = await Server.talks.list()
  live times = await Server.availability.mine()
  live published = await Server.timetable.published()
  live mine = @all_talks.filter(talk => talk.is_mine)
  live own_entries = @published.map(shown => shown.entries.filter(it => it.talk.is_mine)) else []
  live booked = @own_entries.filter_map(entry => entry.place?.slot_id)
  var is_entering = false

  <title>"My talks"</title>
  <header>
    <hgroup>
      <h1>"My talks"</h1>
      <p>"You can give up to {max_talks_each}. They'll never be at the same time."</p>
    </hgroup>
    if @overview.stage is :talks and @mine.size < max_talks_each {
      <button class="primary" on.click={@is_entering = true}>
        <Icon name={icons.plus}/>"Enter a talk"
      </button>
    }
  </header>
  if @is_entering { <NewTalkDialog on.close={@is_entering = false}/> }
  if @mine.is_empty() {
    <p class="empty">{why_none(@overview.stage)}</p>
  }
  <ul class="talk-list" tabindex="-1">
    for talk in @mine { <OwnTalk talk={talk} published={@published}/> }
  </ul>
  if not @mine.is_empty() or not @times.ruled_out.is_empty() or not @times.stretches.is_empty() {
    <AwayPicker times={@times} talk_count={@mine.size} booked={@booked}/>
  }
}

table why_none(stage: Stage) -> Str {
  :preparing => "The call for talks hasn't opened yet."
  :talks     => "You haven't entered a talk. You're welcome to come and just listen."
  else       => "You aren't speaking, and the call for talks has closed."
}

view OwnTalk(talk: Talk, published: Timetable?) {
  live whereabouts = published.map(shown => {
    place_name(shown, shown.entries.first_where(entry => entry.talk.id == talk.id)?.place)
  })

  var is_editing = false

  <li class="card">
    <TalkSummary talk={talk} whereabouts={@whereabouts}/>
    <div class="row tools">
      <button
        class="ghost icon"
        aria-label="Edit {talk.details.title}"
        on.click={@is_editing = true}
      >
        <Icon name={icons.pencil}/>
      </button>
      <WithdrawButton talk={talk}/>
    </div>
    if @is_editing {
      <EditTalkDialog talk={talk} on.close={@is_editing = false}/>
    }
  </li>
}
