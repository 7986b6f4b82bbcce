// The presses of "I'm caught up" on one screen, and the Undo of each.
import calls { Seen }
import ../../src/catch_up { CatchUp, Undo }

// `on.send` is given the screen that a press covers, as that sets off.
pub helper presses(thread_id: Text, on.send: CatchUp) {
  var undos = List<Undo>()  // for each press that hasn't been undone, the latest last
  pub live can_undo = not @undos.is_empty()
  pub live is_undoing = undo.running

  pub action finish(screen: CatchUp) {
    skip if running

    on.send(screen)

    // allow(unchecked-edit): whats_new's check takes the place of deciding_on
    press = await Server.catch_up.finish(thread_id, Seen.of(screen.newest), screen.noted)
    @undos.push(press)
  }

  pub action undo() {
    skip if running

    // A press that's on its way is the latest. If that fails, there's nothing to take back.
    count = @undos.size + (if finish.running { 1 } else { 0 })
    await until not finish.running
    press = @undos.get(count - 1) else return
    await Server.catch_up.go_back(thread_id, press.caught_up_to, press.added)
    _ = @undos.pop()
  }
}
