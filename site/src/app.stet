import ./stage { Stage }

view Page() {
  <main class="dark desk"><Stage/></main>
}
