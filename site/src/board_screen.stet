// The first screen, which lists the notices.
import ../../src/board
import ./layout { Shell }

view BoardScreen() at "/" in Shell {
  live cards = await Server.board.mine()

  <h1>"Notices"</h1>
  if @cards.is_empty() { <p class="empty">"Nothing has been posted for you yet."</p> }
  <ul class="list">
    for card in @cards { <li><a href="/notices/{card.id}">{card.title}</a></li> }
  </ul>
}
