import icons { Icon }
import widgets/toasts
import ./dialogs
import ./sheet
import ./views/dining_table { DiningTable }
import ./views/guest_form { GuestForm }
import ./views/menu { Menu }

view Page() {
  <main class="flow">
    <header>
      <h1>{sheet.party.title}</h1>
      <button class="primary" on.click={dialogs.add_guest()}>
        <Icon name={icons.user_plus}/>"Add a guest"
      </button>
    </header>
    <DiningTable/>
    <Menu/>
    <OpenDialog/>
    <toasts.ToastList/>
  </main>
}

view OpenDialog() {
  current = dialogs.current else return

  match current {
    :guest(guest) => <GuestForm key={guest.id} guest={guest}/>
  }
}
