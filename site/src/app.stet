// A planner of rooms and buses for a group of pilgrims, drawn as a web of ties.
import icons { Icon }
import ./board/board { Board }
import ./store

view Page() {
  <div class="app">
    <header class="top">
      <span class="logo"><Icon name={icons.moon_star}/></span>
      <hgroup><p>"Pilgrim Travel Groups"</p><h1>{store.trip.name}</h1></hgroup>
    </header>
    <main class="desk">
      <div class="stage"><Board/></div>
    </main>
  </div>
}
