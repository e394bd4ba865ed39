// What a newcomer is shown.
import icons { Icon }

pub view HowItWorks() {
  <ol class="cards steps">
    <Step icon={icons.route} heading="Tell us your trip">
      "Say what you lost, when you last had it and where you stayed."
    </Step>
    <Step icon={icons.binoculars} heading="See what fits">
      "You get a short list of finds that your trip could have left behind."
    </Step>
    <Step icon={icons.heart_handshake} heading="Show it's yours">
      "Answer a few questions, and a ranger tells you where to collect it."
    </Step>
  </ol>
}

view Step(icon: icons.Drawing, heading: Str, children: view()) {
  <li class="lead">
    <span class="tile"><Icon name={icon}/></span>
    <div><strong>{heading}</strong><p class="muted">children()</p></div>
  </li>
}
