// The last step of a repair or a shift, where the organizer reads what it would do and decides.
import widgets/toasts

// `done` is what they're told once it's been accepted.
pub view PreviewForm(
  heading: Str,
  done: Str,
  can_accept: Bool = true,
  children: view(),
  on.accept,
  on.back,
  on.close,
) {
  <form
    on.submit={
      await on.accept()
      toasts.show(done, kind: :success)
      await on.close()
    }
  >
    <hgroup>
      <h2>{heading}</h2>
      <p>"Nothing has been saved yet."</p>
    </hgroup>
    children()
    <footer>
      <button type="button" autofocus on.click={on.back()}>"Back"</button>
      <button type="button" on.click={on.close()}>"Cancel"</button>
      if can_accept { <button class="primary">"Accept"</button> }
    </footer>
  </form>
}
