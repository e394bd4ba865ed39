// What a newcomer is shown.
import icons { Icon }
import ./sign_in { SignInForm }

pub view Welcome() {
  <main class="welcome">
    <div class="columns">
      <div class="stack">
        <hgroup><h1>"Left something at camp?"</h1><p>"The rangers may have it already."</p></hgroup>
        <HowItWorks/>
      </div>
      <SignInForm/>
    </div>
    <Skyline/>
  </main>
}

view Skyline() {
  <svg
    class="skyline"
    viewBox="0 0 1200 150"
    preserveAspectRatio="xMidYMax slice"
    aria-hidden="true"
  >
    <path class="far" d="M0 110 140 40l110 50L420 10l170 90 150-60 130 50 150-70 180 80v50H0z"/>
    <path class="near" d="M0 120q200-50 420-5t400-10 380 5v40H0z"/>
    <path d="M0 138h1200v12H0zM150 140l22-70 22 70zm40 0 17-50 17 50zm280 0 22-74 22 74zm210 0 18-56 18 56zm32 0 24-80 24 80zm290 0 22-68 22 68z"/>
    <path class="tent" d="m560 138 40-52 40 52h-28l-12-26-12 26z"/>
  </svg>
}

pub view HowItWorks() {
  <ol class="cards steps">
    <Step icon={icons.route} heading="Tell us your trip">
      "Say what you lost, when you last had it and where you stayed."
    </Step>
    <Step icon={icons.binoculars} heading="See what fits">
      "You get a short list of finds that your trip could have left behind."
    </Step>
    <Step icon={icons.heart_handshake} heading="Show it's yours">
      "Answer a few questions, and a ranger tells you where to collect it."
    </Step>
  </ol>
}

view Step(icon: icons.Drawing, heading: Str, children: view()) {
  <li class="lead">
    <span class="tile"><Icon name={icon}/></span>
    <div><strong>{heading}</strong><p class="muted">children()</p></div>
  </li>
}
