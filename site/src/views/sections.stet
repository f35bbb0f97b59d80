import widgets/tabs
import ./guest_table { GuestTable }
import ./menu { Menu }
import ./on_the_day { OnTheDay }
import ./request_notes { RequestNotes }

table Section | label: Str {
  menu        | "Menu"
  guests      | "Guests"
  requests    | "Requests"
  day         | "On the day"
}

pub view Sections() {
  var section = Section.menu

  <tabs.Tabs
    id="sections"
    aria-label="Sections"
    items={Section.all}
    selected={@section}
    on.select={@section = value}
  >
    view label(tab) { {tab.label} }
  </tabs.Tabs>
  <tabs.Panel id="sections">
    match @section {
      :menu => <Menu/>
      :guests => <GuestTable/>
      :requests => <RequestNotes/>
      :day => <OnTheDay/>
    }
  </tabs.Panel>
}
