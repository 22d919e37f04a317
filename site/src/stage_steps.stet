// Shows how far along the meeting is.
import icons { Icon }
import ../../share/stage { Stage }

pub view StageSteps(current: Stage) {
  <ol class="steps" aria-label="Stages">
    for step in Stage.all {
      is_done = Int(step) < Int(current)
      <li class.done={is_done} aria-current={if step == current { "step" }}>
        <span class="step-mark" aria-hidden="true">
          if is_done { <Icon name={icons.check}/> } else { "{Int(step) + 1}" }
        </span>
        <span class="step-title">{step.title}</span>
      </li>
    }
  </ol>
}
