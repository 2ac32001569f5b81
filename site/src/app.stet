import ./stage { Stage }

view Page() {
  <main class="light">
    <div class="stage">
      <Stage/>
      <header><h1>"Smile for the Camera"</h1></header>
    </div>
  </main>
}
