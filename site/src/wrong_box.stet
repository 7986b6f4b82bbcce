// The choice that comes with revising or withdrawing a summary.
import ../../src/account { Person }
import ./phrases

// Its form reads it as `is_wrong`. `children` add to what it says of who would be told.
pub view WrongBox(to_tell: [Person], children: view()) {
  <div class="wrong-box">
    <label>
      <input type="checkbox" name="is_wrong" checked aria-describedby="to-tell"/>
      "It was wrong: tell those who read it"
    </label>
    <small id="to-tell" class="muted">
      if to_tell.is_empty() {
        "There's nobody to tell so far."
      } else {
        "{phrases.names(to_tell)} would be told"
        children()
        "."
      }
    </small>
  </div>
}
