import widgets/dialog
import widgets/toasts
import widgets/tooltips
import ./cousin_list { CousinList }
import ./family { Grandparent }
import ./help { Help }
import ./inspector { Inspector }
import ./keys
import ./match_form { MatchForm }
import ./overview { Overview }
import ./painter { Painter }
import ./study_actions { StudyActions }
import ./tables_panel { TablesPanel }
import ./unreadable
import ./unreadable_warning { UnreadableWarnings }
import ./work

// Work that can't be read is only discarded once she has agreed.
claim before unreadable.discard(_) { dialog.confirm returned true }

// Nor is the study saved until there's a place for such work to be set aside.
claim before work.show(_) { unreadable.make_way returned true }

view Page() {
  <div class="page" on.keydown={keys.press(event)}>
    <header class="masthead">
      <span class="logo" aria-hidden="true">
        for grandparent in Grandparent.all { <span class={grandparent.name}></span> }
      </span>
      <hgroup>
        <h1>"Four Grandparents"</h1>
        <p>"Paint three siblings' chromosomes, and see what their matches force."</p>
      </hgroup>
      <div class="row actions"><StudyActions/><Help/></div>
    </header>
    <UnreadableWarnings/>
    <main class="desk">
      <Painter/>
      <Inspector/>
      <TablesPanel/>
      <MatchForm key={work.chromosome_index}/>
      <CousinList/>
      <Overview/>
    </main>
    <dialog.ConfirmDialog/>
    <toasts.ToastList/>
    <tooltips.Tooltips/>
  </div>
}
