// Where an organizer builds the timetable and publishes it.
import calls
import icons { Icon }
import widgets/dialog
import widgets/toasts
import ../../share/stage { Stage }
import ../../src/building
import ../../src/changes
import ../../src/drafts { Draft }
import ../../src/organizing { Progress }
import ./draft_board { DraftBoard }
import ./layout { OrganizerLayout }

view DraftScreen() at "/organize/timetable" in OrganizerLayout {
  live draft = await Server.drafts.current()
  live progress = await Server.organizing.progress()
  live waiting = await Server.changes.waiting()
  live stage = @progress.stage

  <title>"Build the timetable"</title>
  <header>
    <hgroup>
      <h1>
        if @stage is :published { "Published timetable" } else { "Draft timetable" }
      </h1>
      <p>{guidance(@stage)}</p>
    </hgroup>
    if @stage is :planning { <PlanningButtons progress={@progress}/> }
  </header>
  <Summary draft={@draft}/>
  if not @waiting.is_empty() {
    <p class="alert warning">
      <a href="/organize/changes">
        "{@waiting.size.with_noun("change hasn't", "changes haven't")} been announced"
      </a>
    </p>
  }
  <DraftBoard draft={@draft} waiting={@waiting} allows_moves={@stage.allows_moves()}/>
}

table guidance(stage: Stage) -> Str {
  :planning  => "Only organizers can see this. Press a talk to move it, which also pins it for rebuilds."
  :published => "Press a talk to move it. Everyone sees that at once, and their routes follow."
  else       => "You can build it once you've closed the wish lists."
}

view PlanningButtons(progress: Progress) {
  live decision = calls.deciding_on(progress)
  live is_built = not progress.placed.is_empty()

  fn build() {
    await Server.building.build()
    toasts.show("The timetable has been built.", kind: :success)
  }

  fn publish() {
    detail = "Everyone will see it, along with their own route."
    if await dialog.confirm("Publish this timetable?", detail, accept: "Publish it") {
      await Server.organizing.move_on(@decision.seen)
    }
  }

  <button class.primary={not @is_built} on.click={await build()}>
    <Icon name={icons.shuffle}/>
    if @is_built { "Rebuild" } else { "Build the timetable" }
  </button>
  if @is_built {
    <button class="primary" on.click={await publish()}>"Publish"</button>
  }
}

view Summary(draft: Draft) {
  live entries = draft.timetable.entries
  live placed_count = @entries.count(entry => entry.place is not none)

  <dl class="stats">
    <div><dt>"Talks placed"</dt><dd>"{@placed_count} of {@entries.size}"</dd></div>
  </dl>
}
