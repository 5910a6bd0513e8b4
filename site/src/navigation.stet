// The links in the frame, which depend on who is signed in.
import icons { Icon }
import router
import widgets/menus { Menu, MenuLink }
import ../../src/account { Link, Me }

pub view Navigation(me: Me) {
  // The links stay on the last center that was open, even on a screen that isn't about one.
  var last_id = ""
  live in_address = me.centers.first_where(center => router.segments().has(center.id))
  live current =
    @in_address else me.centers.first_where(center => center.id == @last_id) else me.centers.first()

  task remember {
    restart on @in_address

    if @in_address is some(center) { @last_id = center.id }
  }

  if @current is some(center) { <CenterPicker current={center} centers={me.centers}/> }
  <nav>
    if @current is some(center) {
      <NavLink to="/centers/{center.id}/requests"><Icon name={icons.inbox}/>"Requests"</NavLink>
      <NavLink to="/centers/{center.id}/week"><Icon name={icons.calendar_days}/>"Week"</NavLink>
      <NavLink to="/centers/{center.id}/rooms"><Icon name={icons.door_open}/>"Rooms"</NavLink>
      <NavLink to="/centers/{center.id}/children"><Icon name={icons.baby}/>"Children"</NavLink>
    }
    for child in me.children {
      <NavLink to="/children/{child.id}">
        <Icon name={icons.calendar_heart}/>{child.name.trim().cut(' ').0}
      </NavLink>
    }
    if me.role is :admin {
      <NavLink to="/centers"><Icon name={icons.school}/>"Centers"</NavLink>
      <NavLink to="/people"><Icon name={icons.users}/>"People"</NavLink>
    }
  </nav>
}

view CenterPicker(current: Link, centers: List<Link>) {
  if centers.size == 1 {
    <p class="center-name">{current.name}</p>
  } else {
    <Menu class="center-picker" popup_class="center-list" aria-label="Center: {current.name}">
      view label() {
        <span>{current.name}</span> <Icon name={icons.chevrons_up_down}/>
      }
      for center in centers {
        <MenuLink href="/centers/{center.id}/requests">{center.name}</MenuLink>
      }
    </Menu>
  }
}

view NavLink(to: Href, children: view()) {
  live is_current = "/{router.segments().join("/")}" == "{to}"

  <a href={to} aria-current={if @is_current { "page" }}>
    children()
  </a>
}
