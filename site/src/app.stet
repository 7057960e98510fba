import ./seascape { Seascape }

view Page() {
  <main class="dark">
    <Seascape/>
  </main>
}
