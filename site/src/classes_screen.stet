// Where a measurer adds, renames and removes classes. Anyone else gets the error page.
import calls
import editing { Draft }
import widgets/dialog
import widgets/toasts
import ../../src/classes { ManagedClass }
import ./layout { Field, Shell }

view ClassesScreen() at "/classes" in Shell {
  live classes = await Server.classes.managed()

  <title>"Classes"</title>
  <header>
    <hgroup>
      <h1>"Classes"</h1>
      <p>"Each class has its own limits and ballots."</p>
    </hgroup>
  </header>
  <div class="columns top">
    <ul class="list wide wrapping classes">
      for class in @classes { <ClassRow shown={class}/> }
    </ul>
    <AddForm/>
  </div>
}

view ClassRow(shown: ManagedClass) {
  live decision = calls.deciding_on(shown.saved_name)
  var is_renaming = false

  fn remove() {
    if await dialog.confirm("Remove {shown.name}?", accept: "Remove it", is_destructive: true) {
      await Server.classes.remove(shown.id, @decision.seen)
    }
  }

  <li>
    <div>
      <strong>{shown.name}</strong>
      if shown.objection is some(objection) { <small>{objection}</small> }
    </div>
    <span class="row">
      <button class="small" aria-label="Rename {shown.name}" on.click={@is_renaming = true}>
        "Rename"
      </button>
      <button
        class="small ghost"
        aria-label="Remove {shown.name}"
        disabled={shown.objection is not none}
        on.click={await remove()}
      >
        "Remove"
      </button>
    </span>
    if @is_renaming {
      <RenameClass shown={shown} on.close={@is_renaming = false}/>
    }
  </li>
}

view RenameClass(shown: ManagedClass, on.close) {
  var draft = Draft.of(shown.saved_name)

  <dialog.Dialog aria-label="Rename a class" on.close={on.close()}>
    <form
      edits={edit @draft}
      key={shown.id}
      on.submit={
        await Server.classes.rename(shown.id, form)
        on.close()
      }
    >
      <h2>"Rename {shown.name}"</h2>
      <Field label="New name" value={edit @draft} required autofocus autocomplete="off"/>
      <p class="muted">"Its old ballots will show the new name too."</p>
      <footer>
        <button type="button" on.click={on.close()}>"Cancel"</button>
        <button class="primary">"Save"</button>
      </footer>
    </form>
  </dialog.Dialog>
}

view AddForm() {
  <form
    class="card"
    on.submit={
      _ = await Server.classes.add(form)
      form.reset()
      toasts.show("The class has been added.", kind: :success)
    }
  >
    <h2>"Add a class"</h2>
    <Field label="Its name" name="name" required autocomplete="off"/>
    <p class="muted">"A new class has no limits."</p>
    <button class="primary">"Add"</button>
  </form>
}
