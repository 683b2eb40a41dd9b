// The form in which someone corrects their count.
import editing { Draft }
import widgets/dialog
import ../../share/lists { Lists }
import ../../src/counts { ListedCount }
import ./count_fields { add_tallies, CountFields }

// `count` is as it was listed when they pressed Correct. It may since have left that list, so this
// follows it by its id, in case they change it on another device.
pub view CorrectionDialog(count: ListedCount, lists: Lists, on.close) {
  live round = Server.counts.round()
  live latest = Server.counts.find(count.id)
  live saved = (@latest else none) else count.report
  var draft = Draft.of(@saved).preset((edit new) => add_tallies(edit new, lists))

  <dialog.Dialog aria-label="Correct your count" on.close={on.close()}>
    <h2>"Correct your count"</h2>
    <form
      edits={edit @draft}
      key={count.id}
      on.submit={
        await Server.counts.correct(count.id, form)
        on.close()
      }
    >
      if @round is some(round) {
        <CountFields draft={edit @draft} round={round} saved={@saved}/>
      }
      <footer>
        <button type="button" on.click={on.close()}>"Cancel"</button>
        <button class="primary">"Save correction"</button>
      </footer>
    </form>
  </dialog.Dialog>
}
