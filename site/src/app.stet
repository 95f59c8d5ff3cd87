import ./sheet { Sheet }

view Page() {
  <main class="studio">
    <h1>"Lines That Cannot Sit Still"</h1>
    <Sheet/>
  </main>
}
