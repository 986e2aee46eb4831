// What a visitor sees: the app's idea, and beside it a form.
import icons { Icon }

pub view FrontDoor(children: view()) {
  <main class="front-door">
    <div class="pitch dark">
      <Icon name={icons.hard_hat}/>
      <h1>"Guess what the crews say"</h1>
      <p>"The engineers predict. The crews answer. The gap shows where to look underground."</p>
      <Example/>
    </div>
    <div class="form">children()</div>
  </main>
}

view Example() {
  <figure class="wide-only">
    <figcaption>"For example: “Does the air feel still where you work?”"</figcaption>
    <svg
      viewBox="0 0 400 84"
      role="img"
      aria-label="Engineers predicted 20%, and the crew said 80%"
    >
      <path d="M2 24H398M2 17v14M101 17v14M200 17v14M299 17v14M398 17v14" class="track"/>
      <path d="M81 24H319" class="gap"/>
      <circle cx="81" cy="24" r="10" class="ring"/>
      <circle cx="319" cy="24" r="11" class="dot"/>
      <text x="81" y="60" class="figure">"20%"</text>
      <text x="81" y="78">"engineers predicted"</text>
      <text x="319" y="60" class="figure">"80%"</text>
      <text x="319" y="78">"of the crew said yes"</text>
    </svg>
  </figure>
}
