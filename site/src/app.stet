import icons { Icon }
import widgets/toasts
import ./cousin_list { CousinList }
import ./family { Grandparent }
import ./inspector { Inspector }
import ./match_form { MatchForm }
import ./painter { Painter }
import ./work

view Page() {
  <div class="page">
    <header class="masthead">
      <span class="logo" aria-hidden="true">
        for grandparent in Grandparent.all { <span class={grandparent.name}></span> }
      </span>
      <hgroup>
        <h1>"Four Grandparents"</h1>
        <p>"Paint three siblings' chromosomes, and see what their matches force."</p>
      </hgroup>
      <div class="row actions">
        <button class="ghost" disabled={not work.history.can_undo()} on.click={work.undo_change()}>
          <Icon name={icons.undo_2}/>"Undo"
        </button>
        <button class="ghost" disabled={not work.history.can_redo()} on.click={work.redo_change()}>
          <Icon name={icons.redo_2}/>"Redo"
        </button>
      </div>
    </header>
    <main class="desk">
      <div class="stack">
        <Painter/>
        <CousinList/>
        <MatchForm key={work.chromosome_index}/>
      </div>
      <Inspector/>
    </main>
    <toasts.ToastList/>
  </div>
}
