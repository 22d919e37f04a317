// The dialogs in which a speaker enters and edits a talk.
import editing { Draft }
import widgets/dialog
import ../../share/subject { Subject }
import ../../src/talks { Talk, TalkDetails }
import ./layout { Field }

pub view NewTalkDialog(on.close) {
  var draft = Draft<TalkDetails>.blank()

  <dialog.AlertDialog class="talk-form" aria-label="New talk" on.close={on.close()}>
    <form
      edits={edit @draft}
      key={1}
      on.submit={
        await Server.talks.enter(form)
        on.close()
      }
    >
      <h2>"Enter a talk"</h2>
      <TalkFields talk={edit @draft} on.cancel={on.close()}/>
    </form>
  </dialog.AlertDialog>
}

pub view EditTalkDialog(talk: Talk, on.close) {
  var draft = Draft.of(talk.details)

  <dialog.AlertDialog class="talk-form" aria-label="Edit talk" on.close={on.close()}>
    <form
      edits={edit @draft}
      key={talk.id}
      on.submit={
        await Server.talks.revise(talk.id, form)
        on.close()
      }
    >
      <h2>"Edit your talk"</h2>
      <TalkFields talk={edit @draft} on.cancel={on.close()}/>
    </form>
  </dialog.AlertDialog>
}

view TalkFields(edit talk: Draft<TalkDetails>, on.cancel) {
  <Field label="Title" value={edit @talk.title} required autofocus/>
  <div class="fields">
    <div>
      <label>
        "Subject"
        <select value={edit @talk.subject} required>
          <option value="">"Choose one"</option>
          for subject in Subject.all {
            <option value={subject.name}>{subject.title}</option>
          }
        </select>
      </label>
    </div>
    <Field label="Your affiliation" value={edit @talk.affiliation}/>
  </div>
  <Field label="Co-authors" value={edit @talk.coauthors}/>
  <div>
    <label>"Abstract" <textarea rows="6" value={edit @talk.abstract}></textarea></label>
  </div>
  <footer>
    <button class="primary">"Save talk"</button>
    <button type="button" on.click={on.cancel()}>"Cancel"</button>
  </footer>
}
