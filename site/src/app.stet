import ./waterfall { Waterfall }

view Page() {
  <div class="page dark">
    <main class="layout">
      <Waterfall/>
      <section class="panel">
        <h1>"Forward or Backward"</h1>
      </section>
    </main>
  </div>
}
