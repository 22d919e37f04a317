// The pieces that a talk is shown with, on any screen.
import calls
import icons { Icon }
import widgets/dialog
import ../../share/subject { Subject }
import ../../src/talks { Talk }

pub view SubjectBadge(subject: Subject) {
  <span class="badge hue-{subject.hue}">{subject.title}</span>
}

// As in "Ada Byron (Cambridge), with Charles Babbage".
pub fn byline(talk: Talk) -> Text {
  var line = talk.speaker
  if not talk.details.affiliation.is_blank() { line += " ({talk.details.affiliation.trim()})" }
  if not talk.details.coauthors.is_blank() { line += ", with {talk.details.coauthors.trim()}" }
  line
}

// A title and its speaker, with an abstract that unfolds.
pub view TalkSummary(talk: Talk, whereabouts: Text? = none) {
  <div class="talk">
    <h3>{talk.details.title}</h3>
    <p class="byline"><span>{byline(talk)}</span><SubjectBadge subject={talk.details.subject}/></p>
    if whereabouts is some(name) {
      <p class="whereabouts"><Icon name={icons.map_pin}/>{name}</p>
    }
    if not talk.details.abstract.is_blank() {
      <details>
        <summary>"Abstract"</summary>
        <p class="abstract">{talk.details.abstract}</p>
      </details>
    }
  </div>
}

pub view WithdrawButton(talk: Talk) {
  live decision = calls.deciding_on(talk)

  fn withdraw() {
    question = "Withdraw “{talk.details.title}”?"
    detail = "It leaves the timetable and every wish list. This can't be undone."
    if await dialog.confirm(question, detail, accept: "Withdraw", is_destructive: true) {
      await Server.talks.withdraw(@decision.seen)
    }
  }

  <button class="ghost icon" aria-label="Withdraw {talk.details.title}" on.click={await withdraw()}>
    <Icon name={icons.trash}/>
  </button>
}
