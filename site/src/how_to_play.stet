// The instructions, which an empty notebook and the Help dialog both show.

pub view HowToPlay() {
  <ol class="how">
    <li>
      <b>"The seal is the coach today."</b>" She has a trick in mind, and her only word is a bark."
    </li>
    <li><b>"String some moves together,"</b>" and finish each try with Ta-da."</li>
    <li>
      <b>"Her flag is her standard."</b>
      " She barks the moment you've done that many of her moves in order, and at each one more. "
      "They needn't be her first moves, and extras in between do no harm."
    </li>
    <li>
      <b>"She wants more as you improve,"</b>
      " and eases off after three silent tries, or if you press Go easier (E) between tries."
    </li>
    <li>
      <b>"Plan on the slate."</b>
      " While it's open, moves are only written, and Perform plays them. Shift with ← or → moves "
      "its cursor. Write as many moves as her trick has, and it checks that hunch against your tries."
    </li>
    <li><b>"Do the whole trick twice"</b>" to see it, and to find out what you only imagined."</li>
  </ol>
}
