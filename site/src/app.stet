import ./stage { Stage }

view Page() {
  <main class="dark"><Stage/></main>
}
