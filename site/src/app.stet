import ./stage { Stage }

view Page() {
  <main class="light">
    <div class="stage">
      <Stage/>
      <header>
        <h1><small>"The Great "</small>"Saucepan Getaway"</h1>
      </header>
    </div>
  </main>
}
