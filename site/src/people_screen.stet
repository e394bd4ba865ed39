// The rangers' list of accounts. For anyone else the query is refused, and they get the error page.
import ../../src/account
import ../../src/people { Person }
import ../../src/roles { Role }
import ./layout { Field }
import ./shell { Shell }

table title(role: Role) -> Str {
  :family      => "Family"
  :ranger      => "Ranger"
  :head_ranger => "Head ranger"
}

view PeopleScreen() at "/people" in Shell {
  live everyone = await Server.people.list()
  live me = await Server.account.me()
  live is_head_ranger = @me.role is :head_ranger

  <title>"People"</title>
  <h1>"People"</h1>
  <ul class="list">
    for person in @everyone {
      <PersonRow person={person} is_head_ranger={@is_head_ranger}/>
    }
  </ul>
  <h2>"Invite someone"</h2>
  <form
    class="card"
    on.submit={
      await Server.people.invite(form)
      form.reset()
    }
  >
    <Field label="Their name" name="name" required autocomplete="off"/>
    <Field label="Their email" name="email" type="email" required autocomplete="off"/>
    <label>
      "Their role"
      <select name="role">
        for role in Role.all.filter(it => @is_head_ranger or it is :family) key role {
          <option value={role}>{title(role)}</option>
        }
      </select>
    </label>
    if @is_head_ranger {
      <p class="muted">"A head ranger can demote or disable any other, including you."</p>
    }
    <button class="primary">"Invite"</button>
  </form>
}

view PersonRow(person: Person, is_head_ranger: Bool) {
  <li tabindex="-1">
    <div>
      "{person.name} ({person.email})"
      <small>
        {title(person.role)}
        if person.is_invited { ", invited" }
      </small>
    </div>
    if person.may_change {
      for role in Role.all.filter(it => is_head_ranger and it != person.role) key role {
        <button
          aria-label="Make {person.email} a {title(role).lower_ascii()}"
          on.click={await Server.people.set_role(person.id, role)}
        >
          "Make a {title(role).lower_ascii()}"
        </button>
      }
      verb = if person.is_disabled { "Enable" } else { "Disable" }
      <button
        aria-label="{verb} {person.email}"
        on.click={await Server.people.set_disabled(person.id, not person.is_disabled)}
      >
        {verb}
      </button>
      if person.is_invited {
        <button
          aria-label="Delete {person.email}"
          on.click={await Server.people.withdraw(person.id)}
        >
          "Delete"
        </button>
      }
    }
  </li>
}
