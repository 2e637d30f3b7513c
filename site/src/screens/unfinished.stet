// What the later steps show until the form has no problems.
import ../desk

pub view Unfinished() {
  <section class="unfinished panel stack">
    <h2>"The form isn't finished yet"</h2>
    <ul>
      for at, problem in desk.problems key at { <li>{problem.message}</li> }
    </ul>
    <div><a class="button primary" href="/name">"Go to the form"</a></div>
  </section>
}
