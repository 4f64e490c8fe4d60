// The Save button, and its dialog, where named fairgrounds are saved and deleted.
import icons { Icon }
import widgets/dialog
import widgets/toasts
import ./names { most_characters, most_fairgrounds }
import ./shelf

pub view SaveButton(drawing: Text?) {
  var is_open = false

  <button
    class="ghost icon"
    aria-label="Save"
    title="Save, or delete what's saved"
    disabled={drawing is none}
    on.click={
      shelf.look_again()
      @is_open = true
    }
  >
    <Icon name={icons.save}/>
  </button>
  if @is_open and drawing is some(text) {
    <SaveDialog drawing={text} on.close={@is_open = false}/>
  }
}

view SaveDialog(drawing: Text, on.close) {
  var typed = ""
  var problem = ""

  action submit() {
    skip if running

    name = names.tidy(@typed)
    @problem = ""
    var outcome = shelf.save(name, drawing, is_replacing: false)
    if outcome == :refused(:taken) {
      if not await may_replace(name) { return }
      outcome = shelf.save(name, drawing, is_replacing: true)
    }

    if outcome != :saved {
      @problem = reason(outcome, name)
      return
    }

    toasts.show("Saved “{name}”.", kind: :success)
    await on.close()
  }

  action delete(name: Text) {
    skip if running

    if not await may_delete(name) { return }
    @problem = if shelf.delete(name) { "" } else { "This device couldn't delete “{name}”." }
    Window.focus("name")
  }

  <dialog.Dialog aria-label="Save this fairground" on.close={on.close()}>
    <h2>"Save this fairground"</h2>
    <form on.submit={submit()}>
      <label>"Name" <input id="name" autofocus autocomplete="off" value={edit @typed}/></label>
      if @problem != "" { <p class="alert danger" role="alert">{@problem}</p> }
      <footer>
        <button type="button" on.click={on.close()}>"Close"</button>
        <button class="primary">"Save"</button>
      </footer>
    </form>
    if not shelf.named.is_empty() {
      <h3>"Yours " <small class="muted">"{shelf.named.size} of {most_fairgrounds}"</small></h3>
      <ul class="list">
        for saved in shelf.named {
          <li>
            <span>{saved.name}</span>
            <button
              class="ghost icon"
              aria-label="Delete {saved.name}"
              title="Delete"
              on.click={delete(saved.name)}
            >
              <Icon name={icons.trash_2}/>
            </button>
          </li>
        }
      </ul>
    }
  </dialog.Dialog>
}

fn reason(outcome: shelf.Outcome, name: Str) -> Text {
  match outcome {
    :refused(:blank) => "A fairground needs a name."
    :refused(:too_long) => "A name can have at most {most_characters} characters."
    :refused(:no_room) =>
      "There's room for {most_fairgrounds} fairgrounds. Delete one, or save over one."
    else => "This device couldn't save “{name}”."
  }
}

fn may_replace(name: Str) -> Bool {
  claim if result { dialog.confirm returned true }

  detail = "What's saved under that name will be lost."
  await dialog.confirm(
    "Save over “{name}”?",
    detail: detail,
    accept: "Save over",
    is_destructive: true,
  )
}

fn may_delete(name: Str) -> Bool {
  claim if result { dialog.confirm returned true }

  detail = "The field stays as it is."
  await dialog.confirm("Delete “{name}”?", detail: detail, accept: "Delete", is_destructive: true)
}
