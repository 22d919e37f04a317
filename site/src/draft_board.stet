// The organizer's view of where the talks are. They press a talk to pick it up, and then a place to
// put it down.
import calls
import icons { Icon }
import ../../src/arranging { Choice, Sighting }
import ../../src/changes { Change }
import ../../src/drafts { Draft }
import ../../src/talks { Talk }
import ../../src/timetable { Entry }
import ./days { place_name }
import ./grid { Grid, Tile }
import ./repair_dialog { RepairDialog }

pub view DraftBoard(draft: Draft, waiting: List<Change>, allows_moves: Bool) {
  var held_id: Text? = none
  var is_repairing = false
  live entries = draft.timetable.entries
  live unplaced = @entries.filter(entry => entry.place is none)
  live held = @entries.first_where(entry => allows_moves and entry.talk.id == @held_id)
  live listed = Server.arranging.choices(@held?.talk.id else "")
  live choices = Map.of(@listed else [], choice => (choice.move.to, choice))

  fn pick(talk: Talk) {
    @held_id = if @held_id == talk.id { none } else { talk.id }
  }

  <div class="stack board" on.keydown.escape={@held_id = none}>
    if not @unplaced.is_empty() {
      <section class="stack unplaced">
        <div class="row">
          <h2>"Unplaced talks"</h2>
          if allows_moves and not draft.timetable.all_slots.is_empty() {
            <button class="end" on.click={@is_repairing = true}>
              <Icon name={icons.wrench}/>"Repair"
            </button>
          }
        </div>
        <div class="tiles">
          for entry in @unplaced key entry.talk.id {
            <Tile
              talk={entry.talk}
              aria-label="Pick up {entry.talk.details.title}"
              aria-pressed={@held_id == entry.talk.id}
              disabled={not allows_moves}
              on.click={pick(entry.talk)}
            />
          }
        </div>
      </section>
    }
    <Grid shown={draft.timetable}>
      view spot(place, found) {
        if @choices.get(place) is some(choice) and found?.id != @held_id {
          name = place_name(draft.timetable, place)
          <Target choice={choice} name={name} occupant={found} on.done={@held_id = none}/>
        } else if found is some(talk) {
          <Tile
            talk={talk}
            aria-label="Pick up {talk.details.title}"
            aria-pressed={@held_id == talk.id}
            disabled={not allows_moves}
            on.click={pick(talk)}
          >
            if draft.pinned.has(talk.id) { <PinMark/> }
          </Tile>
        }
      }
      view printed(talk) {
        <Tile talk={talk}>
          if draft.pinned.has(talk.id) { <PinMark/> }
        </Tile>
      }
    </Grid>
    if @held is some(entry) {
      is_pinned = draft.pinned.has(entry.talk.id)
      <HeldBar key={entry.talk.id} entry={entry} is_pinned={is_pinned} on.done={@held_id = none}/>
    }
  </div>
  if @is_repairing {
    <RepairDialog shown={draft.timetable} waiting={waiting} on.close={@is_repairing = false}/>
  }
}

view PinMark() { <span class="mark"><Icon name={icons.pin}/>"Pinned"</span> }

// A place that the held talk could go to, or the reason that it can't.
view Target(choice: Choice, name: Text, occupant: Talk?, on.done) {
  live decision = calls.deciding_on(choice.move)
  live verb = match (occupant, choice.move.from) {
    (none, _) => "Move here"
    (_, none) => "Replace"
    else => "Swap"
  }

  <button
    class="plain tile target"
    aria-label="{@verb}: {name}"
    disabled={choice.refusal is not none}
    on.click={
      await Server.arranging.move(@decision.seen)
      await on.done()
    }
  >
    if occupant is some(talk) {
      <span class="tile-title">{talk.details.title}</span>
    }
    <span class="tile-foot">{choice.refusal else @verb}</span>
  </button>
}

view HeldBar(entry: Entry, is_pinned: Bool, on.done) {
  live decision = calls.deciding_on(Sighting { talk_id: entry.talk.id, place: entry.place })

  <div class="held-bar row screen-only" role="group" aria-label="The talk that you're moving">
    <p role="status">"Choose a place for " <strong>{entry.talk.details.title}</strong></p>
    if entry.place is not none {
      <button
        on.click={
          await Server.arranging.set_pinned(@decision.seen, not is_pinned)
          await on.done()
        }
      >
        if is_pinned { "Unpin" } else { "Pin here" }
      </button>
      <button
        on.click={
          await Server.arranging.take_out(@decision.seen)
          await on.done()
        }
      >
        "Unplace"
      </button>
    }
    <button on.click={on.done()}>"Cancel"</button>
  </div>
}
