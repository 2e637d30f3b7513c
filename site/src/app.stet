// The frame around every screen, and the screens' addresses.
import calls { CallError }
import icons { Icon }
import router
import widgets/dialog
import ./desk
import ./screens/people { People }
import ./screens/review { Review }
import ./screens/sign { Sign }
import ./screens/welcome { Welcome }

// The form is erased only after a yes.
claim before desk.erase() { dialog.confirm returned true }

view Frame(children: view()) {
  <header class="masthead screen-only">
    <a class="home" href="/"><Icon name={icons.split}/>"Naming Your Beneficiaries"</a>
    <nav aria-label="Steps">
      <a href="/name" aria-current={current("name")}>"Name"</a>
      <a href="/review" aria-current={current("review")}>"Review"</a>
      <a href="/sign" aria-current={current("sign")}>"Sign"</a>
    </nav>
  </header>
  <main>children()</main>
  <dialog.ConfirmDialog/>
}

fn current(segment: Str) -> Literal? {
  if router.segments().first() == segment { "step" } else { none }
}

view WelcomeScreen() at "/" in Frame {
  <title>"Naming Your Beneficiaries"</title>
  <Welcome/>
}

view PeopleScreen() at "/name" in Frame {
  <title>"Name your beneficiaries"</title>
  <People/>
}

view ReviewScreen() at "/review" in Frame {
  <title>"Review your beneficiaries"</title>
  <Review/>
}

view SignScreen() at "/sign" in Frame {
  <title>"Beneficiary Designation"</title>
  <Sign/>
}

view Missing(error: CallError) at else in Frame {
  <title>"Naming Your Beneficiaries"</title>
  <h1>{error.message}</h1>
}
