// The controls with which an attendee spends their points.
import icons { Icon }
import ../../share/limits { point_budget }
import ../../src/talks { Talk }
import ../../src/wishes

const step = 5

pub view Budget(left: Int) {
  <div class="budget">
    <p role="status"><strong>"{left}"</strong>" of {point_budget} points left"</p>
    <progress aria-label="Points given" max={point_budget} value={point_budget - left}></progress>
  </div>
}

pub view PointStepper(talk: Talk, points: Int, left: Int) {
  live title = talk.details.title

  <div class="stepper">
    <button
      class="icon"
      aria-label="Fewer points for {@title}"
      disabled={points <= 0}
      on.click={Server.wishes.give(talk.id, max(0, points - step))}
    >
      <Icon name={icons.minus}/>
    </button>
    <input
      inputmode="numeric"
      aria-label="Points for {@title}"
      data-never-store=""
      placeholder="0"
      value={if points > 0 { some(Amount(points)) } else { none }}
      on.change={Server.wishes.give(talk.id, value else 0)}
    />
    <button
      class="icon"
      aria-label="More points for {@title}"
      disabled={left <= 0}
      on.click={Server.wishes.give(talk.id, points + min(step, left))}
    >
      <Icon name={icons.plus}/>
    </button>
  </div>
}

type Amount = Int where 0 <= it <= point_budget, "Enter a number from 0 to 100."
