// The dialogs that add a branch and change one.
import calls
import editing { Draft }
import router
import text_search
import widgets/combobox
import widgets/dialog
import ../../src/branches { Details, ListedBranch }
import ../../src/people { Person }
import ./layout { Field }

pub view NewBranchDialog(on.close) {
  var draft = Draft<Details>.blank()

  <dialog.Dialog aria-label="New branch" on.close={on.close()}>
    <form
      edits={edit @draft}
      key={1}
      on.submit={
        _ = await Server.branches.add(form)
        on.close()
      }
    >
      <h2>"New branch"</h2>
      <BranchFields branch={edit @draft}/>
      <footer>
        <button type="button" on.click={on.close()}>"Cancel"</button>
        <button class="primary">"Save"</button>
      </footer>
    </form>
  </dialog.Dialog>
}

pub view EditBranchDialog(branch: ListedBranch, on.close) {
  var draft = Draft.of(branch.details)
  live decision = calls.deciding_on(branch.details)

  <dialog.Dialog aria-label="Branch details" on.close={on.close()}>
    <form
      edits={edit @draft}
      key={branch.id}
      on.submit={
        await Server.branches.update(branch.id, form)
        on.close()
      }
    >
      <h2>"Branch details"</h2>
      <BranchFields branch={edit @draft}/>
      <footer>
        <button
          type="button"
          class="ghost danger"
          on.click={
            if await dialog.confirm(
              "Remove {branch.details.name}?",
              accept: "Remove",
              is_destructive: true,
            ) {
              await Server.branches.remove(branch.id, @decision.seen)
              router.replace("/branches")
            }
          }
        >
          "Remove branch"
        </button>
        <button type="button" class="end" on.click={on.close()}>"Cancel"</button>
        <button class="primary">"Save"</button>
      </footer>
    </form>
  </dialog.Dialog>
}

view BranchFields(edit branch: Draft<Details>) {
  live everyone = Server.people.list()

  <Field label="Branch name" value={edit @branch.name} required autocomplete="off"/>
  <div class="field-pair">
    <Field label="First day of trading" type="date" value={edit @branch.opened} required/>
    <Field
      label="Last day of trading"
      hint="Only if it's closing for good."
      type="date"
      value={edit @branch.closed}
    />
  </div>
  if @everyone is some(everyone) {
    <ManagersField ids={edit @branch.manager_ids} everyone={everyone}/>
  }
}

view ManagersField(edit ids: Draft<List<Text>>, everyone: List<Person>) {
  var search = ""
  live chosen = everyone.filter(person => (@ids.value() else []).has(person.id))
  live offered = everyone.filter(
    person => not person.is_disabled and text_search.contains(option_for(person).label, @search)
  )

  <div>
    <label for="managers">"Managers"</label>
    <combobox.MultiSelect
      id="managers"
      chosen={@chosen.map(option_for)}
      options={@offered.map(option_for)}
      no_options="Nobody matches. Invite them under People."
      on.search={@search = value}
      on.change={@ids.set(value.map(option => option.value))}
    />
    <small class="muted">"They hand in this branch's returns, and see all of its past ones."</small>
  </div>
}

// Two people may share a name, and picking the wrong one would show them the branch's figures.
fn option_for(person: Person) -> combobox.Option {
  combobox.Option { value: person.id, label: "{person.name} ({person.email})" }
}
