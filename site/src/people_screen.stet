// The chair's list of everyone who has an account.
import calls
import editing { Draft }
import fields
import icons { Icon }
import extra/data_table { DataTable }
import widgets/dialog
import widgets/menus { Menu, MenuItem }
import ../../src/people { Account, Candidate }
import ./layout { Field, Shell }

data Line { name: Text, email: Text, place: Text, id: Text }
Line is fields.Fields

fn Line.new(account: Account) -> Line {
  Line { name: account.name, email: account.email, place: place_of(account), id: account.id }
}

fn place_of(account: Account) -> Text {
  match account.standing {
    :applied => "Applicant"
    :turned_down => "Turned down"
    :removed => "Removed"
    :admitted if account.is_invited => "Invited"
    :admitted => if account.role is :chair { "Chair" } else { "Member" }
  }
}

view PeopleScreen() at "/chair/people" in Shell {
  live accounts = await Server.people.list()
  live columns = [
    data_table.column("name", "Name"),
    data_table.column("email", "Email"),
    data_table.column("place", "Standing", filter: true),
    data_table.actions_column("Manage"),
  ]
  live table = data_table.table(
    @accounts.map(account => Line(account)),
    line => line.id,
    @columns,
    default_sort: "name",
  )
  var is_inviting = false
  var renaming_id: Text? = none

  <title>"People"</title>
  <header>
    <hgroup><h1>"People"</h1><p>"Everyone who has applied or been invited."</p></hgroup>
    <button class="primary" on.click={@is_inviting = true}>"Invite someone"</button>
  </header>
  <DataTable table={@table} label="People">
    view cell(line, field) {
      match field {
        "place" => <span class="badge">{line.place}</span>
        "actions" => {
          if @accounts.first_where(it => it.id == line.id) is some(account) {
            <AccountMenu account={account} on.rename={@renaming_id = account.id}/>
          }
        }
        else => "{@table.cell_text(line, field)}"
      }
    }
  </DataTable>
  if @is_inviting { <InviteDialog on.close={@is_inviting = false}/> }
  if @accounts.first_where(it => it.id == @renaming_id) is some(account) {
    <RenameDialog account={account} on.close={@renaming_id = none}/>
  }
}

view AccountMenu(account: Account, on.rename) {
  live decision = calls.deciding_on(account.standing)
  live admission = calls.deciding_on(Candidate { name: account.name, standing: account.standing })

  action appoint() {
    skip if running

    detail = "A chair can admit and remove people, and can stand you down."
    if await dialog.confirm("Make {account.name} a chair?", detail, accept: "Appoint") {
      await Server.people.set_role(account.id, :chair)
    }
  }

  action remove() {
    skip if running

    detail = "They won't be able to sign in or get referrals. Their balances stay."
    if await dialog.confirm(
      "Remove {account.name}?",
      detail,
      accept: "Remove",
      is_destructive: true,
    ) {
      await Server.people.remove(account.id, @decision.seen)
    }
  }

  <Menu aria-label="Manage {account.name}" class="ghost icon small">
    view label() { <Icon name={icons.ellipsis}/> }
    if account.standing is :admitted | :removed {
      <MenuItem on.click={on.rename()}>"Rename"</MenuItem>
    }
    if account.is_invited {
      <MenuItem on.click={await Server.people.cancel_invitation(account.id)}>
        "Cancel the invitation"
      </MenuItem>
    } else if account.standing is not :admitted {
      <MenuItem on.click={await Server.people.admit(account.id, @admission.seen)}>
        "Admit to the circle"
      </MenuItem>
    } else if not account.is_me {
      if account.role is :chair {
        <MenuItem on.click={await Server.people.set_role(account.id, :member)}>
          "Stand down as chair"
        </MenuItem>
      } else {
        <MenuItem on.click={appoint()}>"Make a chair"</MenuItem>
      }
      <MenuItem on.click={remove()}>"Remove from the circle"</MenuItem>
    }
  </Menu>
}

view RenameDialog(account: Account, on.close) {
  var draft = Draft.of(account.name)

  <dialog.Dialog aria-label="Change of name" on.close={on.close()}>
    <form
      edits={edit @draft}
      key={account.id}
      on.submit={
        await Server.people.rename(account.id, form)
        on.close()
      }
    >
      <hgroup>
        <h2>"Rename {account.name}"</h2>
        <p>
          "They sign in as {account.email}. The new name will show on their past referrals too."
        </p>
      </hgroup>
      <Field label="New name" value={edit @draft} required autocomplete="off"/>
      <footer>
        <button type="button" on.click={on.close()}>"Cancel"</button>
        <button class="primary">"Save name"</button>
      </footer>
    </form>
  </dialog.Dialog>
}

view InviteDialog(on.close) {
  <dialog.Dialog aria-label="Invitation" on.close={on.close()}>
    <form
      on.submit={
        _ = await Server.people.invite(form)
        on.close()
      }
    >
      <hgroup>
        <h2>"Invite a new member"</h2>
        <p>"They'll get a link to choose a password, and won't have to apply."</p>
      </hgroup>
      <Field label="Their name" name="name" required autocomplete="off"/>
      <Field label="Their email" name="email" type="email" required autocomplete="off"/>
      <footer>
        <button type="button" on.click={on.close()}>"Cancel"</button>
        <button class="primary">"Send invitation"</button>
      </footer>
    </form>
  </dialog.Dialog>
}
