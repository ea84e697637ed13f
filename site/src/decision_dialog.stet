// The last look before an award or a reopening. The server refuses either if what's shown has gone
// out of date, and all that's left to do then is to look again.
import widgets/dialog

// `on.decide` makes the call. `children` say what it will do, and `button` is the one that does it.
pub view DecisionDialog(
  label: Str,
  look_again_label: Str,
  children: view(),
  button: view(),
  on.decide,
  on.close,
) {
  var refusal: Text? = none

  fn decide() {
    await on.decide() catch error {
      if error.kind is not :invalid { fail error }
      @refusal = error.message
    }
  }

  <dialog.Dialog aria-label={label} on.close={on.close()}>
    <form on.submit={await decide()}>
      children()
      if @refusal is some(refusal) {
        <p class="alert danger" role="alert">{refusal}</p>
        <footer>
          <button type="button" autofocus on.click={on.close()}>{look_again_label}</button>
        </footer>
      } else {
        <footer>
          <button type="button" on.click={on.close()}>"Not yet"</button>
          button()
        </footer>
      }
    </form>
  </dialog.Dialog>
}
