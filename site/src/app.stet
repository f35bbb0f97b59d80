import ./sheet
import ./views/dining_table { DiningTable }

view Page() {
  <main class="flow">
    <h1>{sheet.party.title}</h1>
    <DiningTable/>
  </main>
}
