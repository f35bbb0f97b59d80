import ./sheet
import ./views/dining_table { DiningTable }
import ./views/menu { Menu }

view Page() {
  <main class="flow">
    <h1>{sheet.party.title}</h1>
    <DiningTable/>
    <Menu/>
  </main>
}
