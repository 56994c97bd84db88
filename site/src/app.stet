import icons { Icon }
import widgets/toasts
import widgets/tooltips
import ./views/bylaws { Bylaws }
import ./views/characters { Characters }
import ./views/clerk { Clerk }
import ./views/obstacles { Obstacles }
import ./views/roll_call { RollCall }

view Page() {
  <main class="sheet light">
    <header class="masthead">
      <img src="/icon.svg" alt="" width="64" height="72"/>
      <hgroup>
        <p class="guild">"The Worshipful Company of Understudies"</p>
        <h1>"Party for Missing Players"</h1>
        <p>"Register five adventurers who can finish the night, whoever stays home."</p>
      </hgroup>
      <nav>
        <a href="#roll-call">"Roll call"</a>
        <a href="#bylaws">"Bylaws"</a>
        <button on.click={Window.print()}><Icon name={icons.printer}/>"Print"</button>
      </nav>
    </header>
    <div class="parts">
      <Obstacles/>
      <div class="main-column">
        <Characters/>
        <RollCall/>
        <Bylaws/>
      </div>
    </div>
    <Clerk/>
    <tooltips.Tooltips delay={600ms}/>
    <toasts.ToastList/>
  </main>
}
