// The first screen.
import ./shell { Shell }

view HomeScreen() at "/" in Shell { <h1>"Inbox"</h1> }
