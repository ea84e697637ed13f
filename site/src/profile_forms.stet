// Setting up a profile, and changing it later.
import editing { Draft }
import icons { Icon }
import text_search
import widgets/combobox { MultiSelect, Option }
import widgets/toasts
import ../../share/processes { Process }
import ../../src/profile { Side }
import ../../src/profiles { Details, OwnProfile }
import ./layout { Field }

pub view ProfileSetup() {
  var side: Side? = none

  <div class="setup stack">
    <hgroup>
      <h1>"Which side of the bench are you on?"</h1>
      <p>"This can't be changed later, so that no shop ever sees another's prices."</p>
    </hgroup>
    <div class="sides">
      <SideButton
        title="I design parts"
        detail="Post a prototype, compare routes and award one."
        aria-pressed={@side == :designer}
        on.click={@side = :designer}
      >
        <Icon name={icons.drafting_compass}/>
      </SideButton>
      <SideButton
        title="I run a shop"
        detail="Quote for just the steps that you do."
        aria-pressed={@side == :shop}
        on.click={@side = :shop}
      >
        <Icon name={icons.factory}/>
      </SideButton>
    </div>
    if @side is some(side) { <NewProfileForm side={side}/> }
  </div>
}

view SideButton(title: Str, detail: Str, children: view(), ...button) {
  <button class="plain" aria-label={title} ...>
    children()
    <strong>{title}</strong>
    <span class="muted">{detail}</span>
  </button>
}

view NewProfileForm(side: Side) {
  var draft = Draft<Details>.blank()

  <form edits={edit @draft} key={1} on.submit={await Server.profiles.create(side, form)}>
    <ProfileFields side={side} details={edit @draft}/>
    <footer><button class="primary">"Continue as a {side.name}"</button></footer>
  </form>
}

pub view ProfileEditor(profile: OwnProfile) {
  var draft = Draft.of(profile.details)

  <form
    edits={edit @draft}
    key={1}
    on.submit={
      await Server.profiles.update(form)
      toasts.show("Your profile has been saved.", kind: :success)
    }
  >
    <ProfileFields side={profile.side} details={edit @draft}/>
    <footer><button class="primary">"Save profile"</button></footer>
  </form>
}

view ProfileFields(side: Side, edit details: Draft<Details>) {
  <Field label="Company" value={edit @details.company} required autocomplete="organization"/>
  <div>
    <label>"Shipping address" <textarea value={edit @details.address} required></textarea></label>
    <small class="muted">
      "Your address and phone are shared only after an award, with "
      match side {
        :designer => "every shop on the route."
        :shop => "the designer and the shops just before and after you."
      }
    </small>
  </div>
  <Field label="Phone" type="tel" value={edit @details.phone} autocomplete="tel"/>
  if side is :shop {
    <ProcessPicker
      chosen={@details.processes.value() else []}
      on.change={@details.processes.set(value)}
    />
  }
}

view ProcessPicker(chosen: List<Process>, on.change: List<Process>) {
  var typed = ""
  live matches = Process.all.filter(process => text_search.contains(process.label, @typed))

  <div class="picker">
    <label for="processes">"What your shop does"</label>
    <MultiSelect
      id="processes"
      placeholder="Cutting, joining, plating…"
      chosen={chosen.map(as_option)}
      options={@matches.map(as_option)}
      on.search={@typed = value}
      on.change={on.change(value.filter_map(option => Process.from_name(option.value)))}
    />
    <small class="muted">"The board picks out these steps for you. You can quote for any."</small>
  </div>
}

fn as_option(process: Process) -> Option { Option { value: process.name, label: process.label } }
