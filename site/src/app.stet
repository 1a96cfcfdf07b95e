import ./family { Grandparent }
import ./painter { Painter }

view Page() {
  <div class="page">
    <header class="masthead">
      <span class="logo" aria-hidden="true">
        for grandparent in Grandparent.all { <span class={grandparent.name}></span> }
      </span>
      <hgroup>
        <h1>"Four Grandparents"</h1>
        <p>"Paint three siblings' chromosomes, and see what their matches force."</p>
      </hgroup>
    </header>
    <main class="desk">
      <div class="stack"><Painter/></div>
    </main>
  </div>
}
