// The posts that have reached a resident's home.
import ./layout { Shell }

view BoardScreen() at "/" in Shell {
  <main class="flow"><p class="empty">"Nothing has reached your home yet."</p></main>
}
