// Inviting someone, and correcting their name or their address.
import editing { Draft }
import widgets/dialog
import widgets/toasts
import ../../src/people { Person }
import ../../src/roles { Role }
import ./layout { Field }

pub table role_label(role: Role) -> Str {
  :dealer      => "Dealer"
  :coordinator => "Coordinator"
}

pub table role_powers(role: Role) -> Str {
  :dealer      => "A dealer scores and claims nights, in the seasons that they're in."
  :coordinator => "A coordinator runs every season, and can demote or disable any other, including you."
}

fn what_was_sent(kept_role: Role?) -> Text {
  role = kept_role else return "The invitation is on its way."
  "A new link is on its way. Their role is unchanged, so they're still a {role.name}."
}

pub view InviteForm() {
  <form
    class="card"
    on.submit={
      kept_role = await Server.people.invite(form)
      form.reset()
      toasts.show(what_was_sent(kept_role), kind: :success)
    }
  >
    <hgroup>
      <h2>"Invite someone"</h2>
      <p>"They get a link that works for a week. To send a new one, invite them again."</p>
    </hgroup>
    <Field
      label="Their name"
      name="name"
      placeholder="Hansen Implement"
      required
      autocomplete="off"
    />
    <Field label="Their email" name="email" type="email" required autocomplete="off"/>
    <label>
      "Their role"
      <select name="role">
        for role in Role.all key role { <option value={role}>{role_label(role)}</option> }
      </select>
    </label>
    <small class="muted">{role_powers(:coordinator)}</small>
    <button class="primary">"Invite"</button>
  </form>
}

pub view RenameDialog(person: Person, on.close) {
  var draft = Draft.of(person.name)

  <dialog.Dialog aria-label="Rename" on.close={on.close()}>
    <form
      edits={edit @draft}
      key={person.id}
      on.submit={
        await Server.people.rename(person.id, form)
        await on.close()
      }
    >
      <Field label="Name for {person.email}" value={edit @draft} required autofocus/>
      <footer>
        <button class="primary">"Save"</button>
        <button type="button" on.click={on.close()}>"Cancel"</button>
      </footer>
    </form>
  </dialog.Dialog>
}

pub view AddressDialog(person: Person, on.close) {
  var draft = Draft.of(person.email)

  <dialog.Dialog aria-label="Correct address" on.close={on.close()}>
    <form
      edits={edit @draft}
      key={person.id}
      on.submit={
        await Server.people.correct_address(person.id, form)
        if not person.is_disabled {
          toasts.show("A new invitation is on its way.", kind: :success)
        }
        await on.close()
      }
    >
      <Field
        label="Email for {person.name}"
        hint="Their old link stops working. Their name, role, seasons and nights stay."
        value={edit @draft}
        type="email"
        required
        autofocus
        autocomplete="off"
      />
      if person.is_disabled {
        <p class="alert warning">
          "They're disabled, so they won't get a new link until you enable them and invite them again."
        </p>
      }
      <footer>
        <button class="primary">
          if person.is_disabled { "Save" } else { "Save and invite" }
        </button>
        <button type="button" on.click={on.close()}>"Cancel"</button>
      </footer>
    </form>
  </dialog.Dialog>
}
