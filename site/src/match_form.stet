// A form for copying in a pair's matching segments, one after another.
import ./family { Match, Pair }
import ./positions { read_range }
import ./work

pub view MatchForm() {
  var pair = Pair.first_second
  var level = Match.one
  var from = ""
  var to = ""
  var problem: Text? = none

  live has_blanks = work.chromosome.stretches.any(stretch => stretch.match_for(@pair) is none)

  fn enter() {
    range = read_range(@from, @to, work.chromosome.length()) catch error {
      @problem = error.message
      return
    }

    work.change_chromosome(it => it.enter_match(@pair, @level, range.from, range.to))
    work.select(work.chromosome.index_at(range.from))
    (@from, @to, @problem) = ("", "", none)
    Window.focus("match-from")
  }

  <section class="panel" aria-labelledby="match-form-title">
    <header>
      <h2 id="match-form-title">"Enter matches by position"</h2>
      <p class="muted">"In Mb or base pairs. A later segment replaces what it overlaps."</p>
    </header>
    <form class="match-form" on.submit={enter()}>
      <label>
        "Siblings"
        <select value={edit @pair}>
          for pair in Pair.all {
            <option value={pair.name}>{work.names.pair(pair)}</option>
          }
        </select>
      </label>
      <label>
        "Match on"
        <select value={edit @level}>
          for level in Match.all { <option value={level.name}>{level.phrase}</option> }
        </select>
      </label>
      <label class="position">
        "From" <input id="match-from" inputmode="decimal" value={edit @from}/>
      </label>
      <label class="position">"To" <input inputmode="decimal" value={edit @to}/></label>
      <button>"Enter match"</button>
    </form>
    if @problem is some(problem) { <p class="danger" role="alert">{problem}</p> }
    if @has_blanks {
      <button
        class="link blanks"
        on.click={work.change_chromosome(it => it.match_blanks_on_neither(@pair))}
      >
        "Everywhere else, {work.names.pair(@pair)} match on neither copy"
      </button>
    }
  </section>
}
