import ./stage { Stage }

view Page() {
  <div class="page light">
    <header class="masthead">
      <h1>"The Seal Trains " <em>"You"</em></h1>
    </header>
    <main>
      <section class="arena" aria-label="Poolside">
        <Stage/>
      </section>
    </main>
  </div>
}
