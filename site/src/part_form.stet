// The screens on which a designer posts a part and revises it.
import drafts
import editing { Draft }
import icons { Icon }
import router
import extra/sortable { Sortable }
import ../../share/limits { max_steps }
import ../../share/processes { Process }
import ../../src/parts
import ../../src/posting { Posting, Step }
import ./layout { Field, Shell }

const usual_steps: List<Step> = [
  Step { id: 1, process: :cutting, detail: "" },
  Step { id: 2, process: :joining, detail: "" },
  Step { id: 3, process: :plating, detail: "" },
]

view NewPartScreen() at "/new" in Shell {
  var draft = Draft<Posting>.blank().preset((edit new) => new.work.steps.set(usual_steps))

  <PostingForm
    heading="Post a part"
    intro="Every shop on the board will see it."
    save_label="Post to the board"
    on.cancel={router.push("/")}
    edits={edit @draft}
    key={1}
    on.submit={
      id = await Server.parts.post(form)
      router.push("/parts/{id}")
    }
  >
    <PostingFields posting={edit @draft}/>
    <drafts.Autosave name="part"/>
  </PostingForm>
}

view EditPartScreen(id: Text) at "/parts/{id}/edit" in Shell {
  live sheet = await Server.parts.sheet(id)

  if @sheet.was_reopened {
    <DeadlineEditor id={id} posting={@sheet.posting}/>
  } else {
    <PartEditor id={id} posting={@sheet.posting}/>
  }
}

// This has no Autosave, which could bring back changes to the work that it has no fields for.
view DeadlineEditor(id: Text, posting: Posting) {
  var draft = Draft.of(posting)

  <PostingForm
    heading="Change the deadline"
    intro="This part has been reopened, so nothing else about it can change."
    on.cancel={router.push("/parts/{id}")}
    edits={edit @draft}
    key={id}
    on.submit={
      await Server.parts.revise(id, form)
      router.push("/parts/{id}")
    }
  >
    <DeadlineField posting={edit @draft}/>
  </PostingForm>
}

view PartEditor(id: Text, posting: Posting) {
  var draft = Draft.of(posting)

  <PostingForm
    heading="Edit the part"
    intro="If you change the work or shorten the shipping time, shops have to confirm their offers again. A new deadline or a longer shipping time needs no confirming."
    on.cancel={router.push("/parts/{id}")}
    edits={edit @draft}
    key={id}
    on.submit={
      await Server.parts.revise(id, form)
      router.push("/parts/{id}")
    }
  >
    <PostingFields posting={edit @draft}/>
    <drafts.Autosave name="part"/>
  </PostingForm>
}

// The form around some fields. Its caller has the draft, since Stet only lets that view send it.
view PostingForm(
  heading: Str,
  intro: Str,
  save_label: Str = "Save",
  children: view(),
  on.cancel,
  ...form,
) {
  <title>{heading}</title>
  <form class="posting" ...>
    <hgroup><h1>{heading}</h1><p>{intro}</p></hgroup>
    children()
    <footer>
      <button
        type="button"
        on.click={
          form.reset()
          on.cancel()
        }
      >
        "Cancel"
      </button>
      <button class="primary">{save_label}</button>
    </footer>
  </form>
}

view PostingFields(edit posting: Draft<Posting>) {
  <Field label="Part name" value={edit @posting.work.title} required/>
  <div class="field-row">
    <Field label="Material" value={edit @posting.work.material} placeholder="C110 copper" required/>
    <Field label="Quantity" inputmode="numeric" value={edit @posting.work.quantity} required/>
  </div>
  <div>
    <label>
      "Notes for the shops"
      <textarea
        value={edit @posting.work.notes}
        placeholder="Size, fin pitch, flatness, leak rate…"
      ></textarea>
    </label>
  </div>
  <h2>"Steps, in order"</h2>
  <StepFields posting={edit @posting}/>
  <h2>"Schedule"</h2>
  <div class="field-row">
    <DeadlineField posting={edit @posting}/>
    <Field
      label="Shipping days"
      hint="Calendar days from one shop to another."
      inputmode="numeric"
      value={edit @posting.shipping_days}
      required
    />
  </div>
}

view DeadlineField(edit posting: Draft<Posting>) {
  <Field
    label="Deadline"
    hint="The last shop has to send it by this day. A day ends at midnight Pacific Standard Time (UTC−8), all year."
    type="date"
    value={edit @posting.deadline}
    required
  />
}

// Where a step is in the draft, for the list that puts them in order.
data Place { step_id: Int, index: Size }

view StepFields(edit posting: Draft<Posting>) {
  live step_ids = @posting.work.steps.map(step => step.id.value() else 0)
  live places = List.filled_by(@step_ids.size, index => Place { step_id: @step_ids[index], index })

  fn add_step() {
    @posting.work.steps.add().set(Step { id: Random.below(1 << 50), process: :other, detail: "" })
  }

  fn move_step(from: Size, to: Size) {
    step = @posting.work.steps.remove(from)
    @posting.work.steps.insert(to, step)
  }

  <Sortable
    items={@places}
    id={place => place.step_id}
    name={place => "step {place.index + 1}"}
    label="Steps"
    by_handle_only={true}
    on.move={move_step(value.from.index, value.to.index)}
  >
    view row(place) {
      if place.index < @posting.work.steps.size {
        <StepRow
          number={place.index + 1}
          step={edit @posting.work.steps[place.index]}
          is_only={@places.size == 1}
          on.remove={@posting.work.steps.retain(step => step.id.value() != place.step_id)}
        />
      }
    }
  </Sortable>
  if @places.size < max_steps {
    <div>
      <button type="button" on.click={add_step()}><Icon name={icons.plus}/>"Add a step"</button>
    </div>
  }
}

view StepRow(number: Int, edit step: Draft<Step>, is_only: Bool, on.remove) {
  <div class="step-fields">
    <span class="step-number">"{number}"</span>
    <select aria-label="Process of step {number}" value={edit @step.process}>
      for process in Process.all { <option value={process.name}>{process.label}</option> }
    </select>
    <div class="detail">
      <input
        aria-label="Details of step {number}"
        placeholder="What exactly should the shop do?"
        value={edit @step.detail}
      />
    </div>
    <button
      type="button"
      class="ghost icon"
      aria-label="Remove step {number}"
      disabled={is_only}
      on.click={on.remove()}
    >
      <Icon name={icons.x}/>
    </button>
  </div>
}
