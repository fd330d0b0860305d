// How to play.
import widgets/dialog
import widgets/shortcuts
import ./hazards { swinging_room }
import ./keys
import ./tides { last_hour }

pub view Help(moves_an_hour: u8, on.close) {
  <dialog.Dialog class="help" aria-label="How to play" on.close={on.close()}>
    <h2 tabindex="-1" autofocus>"How to play"</h2>
    <p>
      "Six boats hang from ropes made of cards. A rope's length is the sum of its cards, in "
      "fathoms. Bring every boat through two tides, which take {last_hour} draws."
    </p>
    <div class="rules">
      <Rule title="Each draw moves the tide">
        "The dashed line shows where the water goes next. The card lands on the coil of spare rope, "
        "where only the top card is free."
      </Rule>
      <Rule title="Match the ends">
        "Move a card onto the end of a rope, or onto the coil, if the card there has the same suit "
        "or number. An empty place takes anything."
      </Rule>
      <Rule title="Short ropes snap">
        "After each draw, every rope has to reach the water. Until you draw, it can be any length."
      </Rule>
      <Rule title="Runs move as one">
        "The bright cards at a rope's end each match the next. Lift any of them, and those below it "
        "come too."
      </Rule>
      <Rule title="Slack ropes collide">
        "Rope beyond the waterline is slack. Two neighbors can have {swinging_room} fathoms of it "
        "between them. The signs on the quay count it for the hour that's chosen."
      </Rule>
      <Rule title="Look ahead">
        "On these tides you have {moves_an_hour} moves before each draw. The tide table counts "
        "the boats that would snap or collide in each coming hour if nothing moved, so use the "
        "quiet ones."
      </Rule>
      <Rule title="Choose an hour">
        "Press a later hour, or the left and right arrows. The line, the swings and the signs turn "
        "violet and show that hour, and an outlook lists its hazards. Looking costs no move. The "
        "harbor warning, the red nameplates and Draw always mean the next draw."
      </Rule>
      <Rule title="Dead ends">
        "If no moves from an hour's start could clear the warning, the page calls it a dead end. "
        "You can still move, draw or undo. Wasting moves doesn't make one."
      </Rule>
      <Rule title="Go back">
        "A dead end or a lost game offers to go back to the latest hour from whose start taking "
        "every hint wins."
      </Rule>
      <Rule title="Redo">
        "Steps that you undo or go back over wait for Redo, even after a reload. Taking the next "
        "one by hand keeps the rest. Any other step drops them, as do Start over and a deal."
      </Rule>
      <Rule title="Links">
        "Copy link copies this deal's address, to send to a friend or keep as a bookmark. It gives "
        "the same cards, and holds none of your moves. A link to another deal asks before it ends "
        "a game that you've begun and not won."
      </Rule>
    </div>
    <details>
      <summary>"Playing by keyboard"</summary>
      <p>
        "A pile's key lifts its end card. Press it again for more of the run, or press another's to put the cards there."
      </p>
      <shortcuts.Sheet class="keys" commands={keys.commands}/>
    </details>
    <button class="primary" on.click={on.close()}>"Back to the harbor"</button>
  </dialog.Dialog>
}

view Rule(title: Str, children: view()) {
  <section>
    <h3>{title}</h3>
    <p>children()</p>
  </section>
}
