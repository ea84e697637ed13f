// What a visitor sees: what the board is for, and the form to sign in or join.
import icons { Icon }
import ./sign_in { SignInForm }

pub view Welcome() {
  <main>
    <div class="stack">
      <p class="wordmark"><Icon name={icons.heater}/>"Three Shops"</p>
      <h1>"Three shops, one prototype."</h1>
      <p class="lead muted">
        "Post a heat sink as a list of steps. Shops quote for the step that they do best, and you get the cheapest route that meets your deadline."
      </p>
      <div class="sketch" aria-hidden="true">
        <span class="work">"Cutting"</span>
        <Icon name={icons.truck}/>
        <span class="work">"Joining"</span>
        <Icon name={icons.truck}/>
        <span class="work">"Plating"</span>
        <Icon name={icons.flag}/>
      </div>
    </div>
    <SignInForm/>
  </main>
}
