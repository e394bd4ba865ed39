// The frame around every screen that needs an account.
import avatar { Avatar }
import icons { Icon }
import router
import widgets/dialog
import widgets/menus
import ../../src/account { Me }
import ./layout { Layout }

pub view Shell(children: view()) in Layout {
  live me = await Server.account.me()

  // New finds, claims and decisions appear without a reload.
  task live { await Server.follow_changes() }

  <div class="shell">
    <header>
      <a class="brand" href="/"><Icon name={icons.tent_tree}/>"Lost & Found"</a>
      <nav>
        if @me.role is :family {
          <NavLink section="" icon={icons.backpack}>"Our items"</NavLink>
        } else {
          <NavLink section="" icon={icons.inbox}>"Desk"</NavLink>
          <NavLink section="finds" icon={icons.archive}>"Finds"</NavLink>
          <NavLink section="missing" icon={icons.binoculars}>"Missing"</NavLink>
          <NavLink section="campgrounds" icon={icons.trees}>"Campgrounds"</NavLink>
          <NavLink section="people" icon={icons.users}>"People"</NavLink>
        }
      </nav>
      <div class="row"><AccountMenu me={@me}/></div>
    </header>
    <main class="flow">children()</main>
  </div>
  <dialog.ConfirmDialog/>
}

view NavLink(section: Str, icon: icons.Drawing, children: view()) {
  // A hole in an address can't be empty.
  <a
    href={if section == "" { "/" } else { "/{section}" }}
    aria-current={if (router.segments().first() else "") == section { "page" }}
  >
    <Icon name={icon}/>
    children()
  </a>
}

view AccountMenu(me: Me) {
  <menus.Menu class="ghost" aria-label="Account menu">
    view label() {
      <Avatar name={me.name}/>
      <span class="wide-only">{me.name}</span>
    }
    <menus.MenuLink href="/account">"Your account"</menus.MenuLink>
    <menus.MenuItem on.click={Server.sign_out("/")}>"Sign out"</menus.MenuItem>
  </menus.Menu>
}
