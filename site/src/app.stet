import ./harbor { Harbor }

view Page() {
  <main class="dark">
    <header><h1>"Slack Water " <i>"Patience"</i></h1></header>
    <Harbor/>
  </main>
}
