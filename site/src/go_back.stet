// Go back, which a dead end and a lost game both offer. The lookout finds its hour.
import ./lookout
import ./office
import ./prompt
import ./session
import ./words

// The button keeps its place while its hour is being found, so that its neighbors don't jump.
pub view GoBack() {
  if lookout.offer != :nothing {
    <button class="go-back primary" disabled={lookout.offer == :searching} on.click={go_back()}>
      if lookout.offer is :go_back(to) {
        "Go back to hour {to.game().hour()}"
      } else {
        "Finding a way back"
      }
    </button>
  }
}

fn go_back() {
  :go_back(to) = lookout.offer else return
  office.keep_height(() => {
    if session.undo_to(to.steps.size) { prompt.say(words.fresh_start(session.game)) }
  })
}
