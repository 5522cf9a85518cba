// The first screen, which lists the notices.
import ../../src/board
import ./layout { Layout }

view BoardScreen() at "/" in Layout {
  live cards = await Server.board.mine()

  <header>
    <h1>"Notices"</h1>
    <button on.click={Server.sign_out("/")}>"Sign out"</button>
  </header>
  if @cards.is_empty() { <p class="empty">"Nothing has been posted for you yet."</p> }
  <ul class="list">
    for card in @cards { <li>"{card.title} ({card.writer})"</li> }
  </ul>
}
