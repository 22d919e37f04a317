// Where an organizer describes the meeting, and moves it from stage to stage.
import calls
import editing { Draft }
import widgets/toasts
import ../../share/stage { Stage }
import ../../src/meeting { Details }
import ../../src/organizing { Progress }
import ./layout { Field, OrganizerLayout }
import ./stage_steps { StageSteps }

table advice(stage: Stage) -> Str {
  :preparing => "Name the meeting and set its rooms and slots. Then ask for talks."
  :talks     => "Speakers are entering talks. Once you open the wish lists, no more can be added."
  :wishes    => "Attendees are spreading their points. Close the lists to build the timetable."
  :planning  => "Build the timetable, adjust it, and publish it. Until then only organizers see it."
  :published => "Everyone can see the timetable and their route. You can still move talks by hand."
}

// The buttons that lead to a stage, from the one before it and from the one after it.
table opener(stage: Stage) -> Str {
  :preparing or :talks => "Open the call for talks"
  :wishes              => "Open the wish lists"
  :planning            => "Close the wish lists"
  :published           => "Publish the timetable"
}

table reopener(stage: Stage) -> Str {
  :preparing              => "Go back to getting ready"
  :talks                  => "Reopen the call for talks"
  :wishes                 => "Reopen the wish lists"
  :planning or :published => "Unpublish the timetable"
}

view OrganizeScreen() at "/organize" in OrganizerLayout {
  live progress = await Server.organizing.progress()
  live overview = await Server.meeting.overview()

  <title>"Organize"</title>
  <h1>"Run the meeting"</h1>
  <StageSteps current={@progress.stage}/>
  <div class="columns top-aligned">
    <StageCard progress={@progress}/>
    <DetailsForm details={@overview.details}/>
  </div>
}

view StageCard(progress: Progress) {
  live decision = calls.deciding_on(progress)

  <section class="card stack">
    <h2>"Now: {progress.stage.title}"</h2>
    <p>{advice(progress.stage)}</p>
    <div class="row">
      if progress.stage.next() is some(next) {
        <button class="primary" on.click={await Server.organizing.move_on(@decision.seen)}>
          {opener(next)}
        </button>
      }
      if progress.stage.previous() is some(previous) {
        <button class="ghost" on.click={await Server.organizing.go_back(@decision.seen)}>
          {reopener(previous)}
        </button>
      }
    </div>
  </section>
}

view DetailsForm(details: Details) {
  var draft = Draft.of(details)

  <form
    class="card"
    edits={edit @draft}
    key={1}
    on.submit={
      await Server.organizing.describe(form)
      toasts.show("Saved", kind: :success)
    }
  >
    <h2>"About the meeting"</h2>
    <Field label="Name" value={edit @draft.name} required/>
    <Field label="Venue" value={edit @draft.venue}/>
    <label>
      "Notice for everyone"
      <textarea
        rows="3"
        placeholder="Deadlines, directions or news"
        value={edit @draft.notice}
      ></textarea>
    </label>
    <footer><button>"Save"</button></footer>
  </form>
}
