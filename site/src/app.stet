view Page() {
  <main class="flow narrow"><h1>"Does my shed need permission?"</h1></main>
}
