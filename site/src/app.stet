// A technician's log of light levels, which traces fading to where it most likely begins.
import ./store
import ./views/finding_cards { FindingCards }
import ./views/network_map { NetworkMap }
import ./views/next_reading { NextReading }

view Page() {
  <div class="page">
    <header class="bar">
      <img src="/icon.svg" alt="" width="36" height="36"/>
      <hgroup>
        <h1>"Fiber Light Level History"</h1>
        <p>{store.book.settings.title}</p>
      </hgroup>
    </header>
    <main>
      <div class="workspace"><NetworkMap/></div>
      <aside>
        <NextReading/>
        <FindingCards/>
      </aside>
    </main>
  </div>
}
