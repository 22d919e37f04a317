// Where an organizer describes the meeting, and moves it from stage to stage.
import calls
import editing { Draft }
import widgets/toasts
import ../../share/stage { Stage }
import ../../src/meeting { Details }
import ../../src/organizing { Progress }
import ./layout { Field, OrganizerLayout }
import ./stage_steps { StageSteps }

table advice(stage: Stage) -> Str {
  :preparing => "Name the meeting and set its rooms and slots. Then ask for talks."
  :talks     => "Speakers are entering talks. Once you open the wish lists, no more can be added."
  :wishes    => "Attendees are spreading their points. Close the lists to build the timetable."
  :planning  => "Build the timetable, adjust it, and publish it. Until then only organizers see it."
  :published => "Everyone can see the timetable and their route. You can still move talks by hand."
}

// The buttons that leave a stage. Publishing is on the draft's own screen.
table onward(stage: Stage) -> Str {
  :preparing => "Open the call for talks"
  :talks     => "Open the wish lists"
  else       => "Close the wish lists"
}

table backward(stage: Stage) -> Str {
  :published => "Unpublish the timetable"
  :planning  => "Reopen the wish lists"
  :wishes    => "Reopen the call for talks"
  else       => "Go back to getting ready"
}

view OrganizeScreen() at "/organize" in OrganizerLayout {
  live progress = await Server.organizing.progress()
  live overview = await Server.meeting.overview()
  live turnout = await Server.organizing.turnout()

  <title>"Organize"</title>
  <hgroup>
    <h1>"Run the meeting"</h1>
    <p>"You can always go back a stage, and nothing is erased."</p>
  </hgroup>
  <StageSteps current={@progress.stage}/>
  <dl class="stats">
    <div>
      <dt>"Talks entered"</dt>
      <dd>"{@turnout.talks}"</dd>
      if @turnout.talks > @turnout.places {
        <dd class="warning">"{@turnout.talks - @turnout.places} more than will fit"</dd>
      }
    </div>
    <div><dt>"Places in the timetable"</dt><dd>"{@turnout.places}"</dd></div>
    <div><dt>"Wish lists begun"</dt><dd>"{@turnout.wish_lists}"</dd></div>
  </dl>
  <div class="columns top-aligned">
    <StageCard progress={@progress}/>
    <DetailsForm details={@overview.details}/>
  </div>
}

view StageCard(progress: Progress) {
  live decision = calls.deciding_on(progress)

  <section class="card stack">
    <h2>"Now: {progress.stage.title}"</h2>
    <p>{advice(progress.stage)}</p>
    <div class="row">
      if progress.stage is :planning {
        <a class="button primary" href="/organize/timetable">"Go to the draft"</a>
      } else if progress.stage is not :published {
        <button class="primary" on.click={await Server.organizing.move_on(@decision.seen)}>
          {onward(progress.stage)}
        </button>
      }
      if progress.stage is not :preparing {
        <button on.click={await Server.organizing.go_back(@decision.seen)}>
          {backward(progress.stage)}
        </button>
      }
    </div>
  </section>
}

view DetailsForm(details: Details) {
  var draft = Draft.of(details)

  <form
    class="card"
    edits={edit @draft}
    key={1}
    on.submit={
      await Server.organizing.describe(form)
      toasts.show("Saved", kind: :success)
    }
  >
    <h2>"About the meeting"</h2>
    <Field label="Name" value={edit @draft.name} required/>
    <Field label="Venue" value={edit @draft.venue}/>
    <label>
      "Notice for everyone"
      <textarea
        rows="3"
        placeholder="Deadlines, directions or news"
        value={edit @draft.notice}
      ></textarea>
    </label>
    <footer><button>"Save"</button></footer>
  </form>
}
