// Where a coordinator describes the beach.
import drafts
import editing { Draft }
import icons { Icon }
import router
import widgets/toasts
import ../../share/beach { Beach, Landmark, max_landmarks }
import ../../src/survey
import ./layout { Field, Shell }

view BeachScreen() at "/beach" in Shell {
  live saved = await Server.survey.current()
  var draft = Draft.of(@saved)

  <title>"The beach"</title>
  <header>
    <hgroup>
      <h1>"The beach"</h1>
      <p>"Walks are planned from one numbered marker to another."</p>
    </hgroup>
  </header>
  <form
    class="card settings"
    edits={edit @draft}
    key={1}
    on.submit={
      await Server.survey.describe(form)
      toasts.show("The beach is saved.", kind: :success)
      router.push("/")
    }
  >
    <drafts.Autosave name="beach"/>
    <Field label="Name of the beach" value={edit @draft.name} required/>
    <div class="fields">
      <Field label="First marker" type="number" value={edit @draft.first_marker} required/>
      <Field label="Last marker" type="number" value={edit @draft.last_marker} required/>
      <Field label="Meters apart" type="number" value={edit @draft.spacing} required/>
    </div>
    <LandmarkFields landmarks={edit @draft.landmarks}/>
    if @saved is not none {
      <p class="alert warning">
        "A change applies to every night that hasn't ended, and removes their approvals."
      </p>
    }
    <footer><button class="primary">"Save the beach"</button></footer>
  </form>
}

view LandmarkFields(edit landmarks: Draft<List<Landmark>>) {
  <hgroup>
    <h2>"Landmarks"</h2>
    <p>"Name the places that teams know, such as the station, and they're shown on every chart."</p>
  </hgroup>
  for i, _landmark in @landmarks {
    <div class="landmark-fields">
      <div>
        <input
          type="number"
          aria-label="Marker of landmark {i + 1}"
          placeholder="Marker"
          value={edit @landmarks[i].marker}
          required
        />
      </div>
      <div>
        <input
          aria-label="Name of landmark {i + 1}"
          placeholder="Name"
          value={edit @landmarks[i].name}
          required
        />
      </div>
      <button
        type="button"
        class="ghost icon"
        aria-label="Remove landmark {i + 1}"
        on.click={_ = @landmarks.remove(i)}
      >
        <Icon name={icons.x}/>
      </button>
    </div>
  }
  <div>
    <button
      type="button"
      disabled={@landmarks.size >= max_landmarks}
      on.click={@landmarks.add().id.set(Random.below(1 << 50))}
    >
      <Icon name={icons.plus}/>"Add a landmark"
    </button>
  </div>
}
