// What a visitor sees, at any address that needs an account.
import ./sign_in { SignInForm }

pub view Welcome() {
  <main class="welcome">
    <div class="blackboard">
      <h1>"Talks Without Clashes"</h1>
      <p class="notice">"A timetable that's built around the talks you want to hear."</p>
      <ol>
        <li>"Speakers enter their talks, and the times that they can't make."</li>
        <li>"You spread your points over the talks, in private."</li>
        <li>"The timetable keeps your wishes apart, and gives you a route through the day."</li>
      </ol>
    </div>
    <SignInForm/>
  </main>
}
